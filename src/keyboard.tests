// What a terminal sends for the keys that have no character, and for a paste.
pub const escape = "\x1b"
pub const up = "\x1b[A"
pub const down = "\x1b[B"
pub const right_arrow = "\x1b[C"
pub const left_arrow = "\x1b[D"
pub const page_up = "\x1b[5~"
pub const page_down = "\x1b[6~"

pub fn pasted(text: Str) -> Text { "\x1b[200~{text}\x1b[201~" }
