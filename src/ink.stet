// The styles of the game's text. Every screen is dark, whatever the terminal's own colors are.
import extra/term_ui as ui
import extra/tui { Run, Style }
import ./palette
import ./picture { Light, rgb }

pub const page = Style { color: rgb(220, 212, 200).color(), background: palette.gloom.color() }

pub const grey = rgb(145, 140, 140)
pub const gold = rgb(255, 205, 95)
pub const green = rgb(120, 205, 130)
pub const blue = rgb(130, 190, 205)
pub const red = rgb(255, 85, 70)

pub fn plain(text: Str) -> Run { Run { text, style: page } }

pub fn tinted(text: Str, light: Light) -> Run {
  Run { text, style: Style { ..page, color: light.color() } }
}

pub fn strong(text: Str, light: Light) -> Run {
  Run { text, style: Style { ..page, color: light.color(), bold: true } }
}

pub fn line(take runs: List<Run>) { ui.styled_text(runs, wraps: false) }

// A row that lists keys, and what each one does.
pub fn keys(pairs: [(Str, Str)], gap: Size = 3) -> List<Run> {
  var runs = List<Run>()
  for (key, meaning) in pairs {
    if not runs.is_empty() { runs.push(plain(" ".repeat(gap))) }
    runs.extend([strong(key, gold), tinted(" {meaning}", grey)])
  }

  runs
}
