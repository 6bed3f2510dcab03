// What each color and mark means.
import extra/tui { Run, Style }

pub const faint = Style { dim: true }
pub const strong = Style { bold: true }
pub const key = Style { color: :cyan, bold: true }
pub const lit = Style { color: :yellow }
pub const gossip = Style { color: :magenta, bold: true }
pub const star = Style { color: :green, bold: true }

// What a wrong door said: a tick for a line that fits them, and a cross for one that doesn't.
pub fn mark(fits: Bool) -> Run {
  if fits {
    Run { text: "✓", style: Style { color: :green } }
  } else {
    Run { text: "✗", style: Style { color: :red, bold: true } }
  }
}
