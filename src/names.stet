// When two names are the same. Every comparison of what the printer has spelled goes by this.
import unicode

// Two names have the same key if they differ only in case or spacing. Any run of spaces, no-break
// ones included, counts as one.
pub fn name_key(name: Str) -> Text {
  // Nearly every name is tidy already, and splitting them all slows a large shop's start.
  if name.bytes.all(byte => byte is ' '..='~') and not name.contains("  ") {
    return unicode.name_key(name)
  }

  unicode.name_key(unicode.words(name).join(" "))
}
