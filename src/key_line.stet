// A line of help, in which each key stands out from what it does.
import extra/term_ui as ui
import extra/tui { Run }
import ./styles

pub fn show(keys: [(Str, Str)]) {
  var runs = List<Run>()
  for (key, action) in keys {
    runs.push(Run { text: " {key} ", style: styles.key })
    runs.push(Run { text: "{action} " })
  }

  ui.styled_text(runs)
}
