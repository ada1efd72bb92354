// What a terminal sends for the keys that the tests press. Enter is "\r", and Tab is "\t".
pub const up = "\x1b[A"
pub const down = "\x1b[B"
pub const home = "\x1b[H"
pub const backspace = "\x7f"
pub const erase = "\x15"  // Ctrl-U

// Put this last in what's pressed at once, since with a key after it, it's read as Alt.
pub const escape = "\x1b"
