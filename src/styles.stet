// What each color means.
import extra/tui { Style }

pub const faint = Style { dim: true }
pub const strong = Style { bold: true }
pub const key = Style { color: :cyan, bold: true }
pub const lit = Style { color: :yellow }
