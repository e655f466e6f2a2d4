// The styles and small pieces of text that all the screens share.
import extra/term_ui as ui
import extra/tui { Color, Run, Style }
import ./goods { Good }
import ./people { Family, Person }

// Every screen is laid out for a terminal of this size.
pub const columns = 80
pub const rows = 24

pub const bold = Style { bold: true }
pub const faint = Style { dim: true }
pub const good_news = Style { color: :green, bold: true }
pub const bad_news = Style { color: :red, bold: true }

pub fn run(text: Str, style: Style = Style {}) -> Run { Run { text, style } }

pub fn line(take runs: List<Run>) { ui.styled_text(runs, wraps: false) }

pub fn star() -> Run { run("★", Style { color: :yellow }) }

table family_color(family: Family) -> Color {
  :yours   => :cyan
  :okafors => :magenta
  :parks   => :yellow
}

pub fn family_style(family: Family) -> Style {
  Style { color: family_color(family), bold: family == :yours }
}

pub fn person_style(person: Person) -> Style {
  if person.family() is some(family) { family_style(family) } else { faint }
}

pub fn good_style(good: Good) -> Style {
  Style { color: if good.is_produce { :green } else { :usual } }
}

// A good is drawn as the first letter of its name.
pub fn letter(good: Good) -> Str { good.label.first_bytes(1) }

// Formats seconds as in 2:05.
pub fn minutes(seconds: Int) -> Text { "{seconds / 60}:{(seconds % 60).zero_pad(2)}" }

// A row of keys and what each does.
pub fn key_hints(hints: [(Str, Str)]) -> List<Run> {
  hints.flat_map(((key, meaning)) => [run(key, bold), run(" {meaning}   ", faint)])
}
