// Finds and reads the files in a shop's folder, as they are on the disk.
import file_details
import io
import ./sheets { Sheet }

pub fn path(folder: Path, sheet: Sheet) -> Path { "{folder}/{sheet.file()}" }

// If a sheet is a link, it's the file behind it that's replaced.
pub fn real_file(folder: Path, sheet: Sheet) -> Path {
  file_details.resolve_inside(folder, sheet.file(), :follow)
}

pub fn read(folder: Path, sheet: Sheet) -> Text { io.read_text(path(folder, sheet)) }

pub fn holds(folder: Path, sheet: Sheet, text: Str) -> Bool { text_in(path(folder, sheet)) == text }

// Returns none if the file is missing, or isn't text.
pub fn text_in(file: Path) -> Text? {
  io.read_text(file) catch io.Error { reason: :missing | :not_utf8, .. } { return none }
}

// A rename would replace even a file that's read-only, and root can open one to write.
pub fn check_writable(file: Path) {
  opened = io.open_to_write(file, create: false)
  if (file_details.metadata_of(opened).mode & 0o222) == 0 { fail io.error(file, :denied) }
}
