// The colors, which mean the same on every screen. Nothing is told by color alone.
import extra/tui { Style }

pub const plain = Style {}
pub const strong = Style { bold: true }
pub const faint = Style { dim: true }
pub const warning = Style { color: :red, bold: true }
pub const believed = Style { color: :yellow }
pub const truth = Style { color: :cyan }
pub const wind = Style { color: :magenta }
pub const land = Style { color: :green }
