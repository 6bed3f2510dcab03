// What each color means.
import extra/tui { Style }

pub const faint = Style { dim: true }
pub const strong = Style { bold: true }
pub const key = Style { color: :cyan, bold: true }
pub const lit = Style { color: :yellow }
pub const gossip = Style { color: :magenta, bold: true }
pub const right = Style { color: :green }
pub const wrong = Style { color: :red, bold: true }
pub const star = Style { color: :green, bold: true }
