// Types keys at the game with no terminal, and reads the screen back. Only this file knows where
// each part of the screen is.
import extra/term_ui as ui
import extra/tui { Frame, Run }
import ./app { App }
import ./game { Event, Game }
import ./helpers { single_spaced, words_of }
import ./store { LaneIndex }
import ./view

pub data Player { app: App, session: ui.Session }

pub fn Player.new(seed: u32 = 4, size: (Int, Int) = (80, 24)) -> Player {
  Player.of(App.new(Game.new(seed)), size)
}

pub fn Player.of(take app: App, size: (Int, Int) = (80, 24)) -> Player {
  Player { app, session: ui.Session.new(size) }
}

fn Player.render(edit self) -> Frame {
  edit app = @app
  @session.render((edit provider) => with ui.View = edit provider { view.show(edit app) })
}

// Tab is \t, Enter is \r, Backspace is \x7f and Esc is \x1b. The keys act at the next render.
fn Player.send_keys(edit self, keys: Str) {
  // A session would hold a last Esc back, since it may begin a longer code.
  @session.send_keys(keys.trim_suffix("\x1b"), uses_alt: false)
  if keys.ends_with("\x1b") { @session.send_event(:key(:escape, :plain)) }
}

pub fn Player.look(edit self) -> Screen {
  frame = @render()
  Screen { runs: frame.runs(), rows: frame.text().lines().map(row => Text(row)) }
}

pub fn Player.press(edit self, keys: Str) -> Screen {
  @send_keys(keys)
  @look()
}

// Keys for a test to press at random. Most of them do something on some screen.
pub const common_keys = [
  "s\t1", "s\t2", "s\t\t3", "s\t\t4", "s", "mg", "md", "mk", "hgd", "hdg", "hkd", "hdk", "hgk",
  "hkg", "\t", "\r", "\x7f", "\x1b ", "$", "1", "2", "3", "4", "5", "0", "a", "m", "E", "é", "w",
  "wwww", "o", "?", "q", "n", "r", "\x1b[B",
]

pub fn screen_after(game: Game, keys: Str) -> Screen {
  var player = Player.of(App.new(game))
  player.press(keys)
}

pub fn screen_of(game: Game) -> Screen { screen_after(game, "") }

pub fn game_after(game: Game, keys: Str) -> Game {
  var player = Player.of(App.new(game))
  player.send_keys(keys)
  _ = player.render()
  player.app.game
}

// What a key leaves on the screen and behind it.
pub fn outcome_of(app: App, size: (Int, Int), key: Str) -> (Screen, Text, Bool) {
  var player = Player.of(app, size)
  screen = player.press(key)
  (screen, "{player.app.mode} {player.app.game.events}", player.session.has_quit())
}

// Gran and Dad stand side by side in the second and third lines, behind two price checks.
pub fn player_with_neighbors() -> Player {
  var player = Player.new()
  _ = player.press("sa2sbec3 ")
  player
}

// Gran gives up her place for a worse one, and then the player waits for closing.
pub fn player_at_report(seed: u32 = 4) -> Player {
  var player = Player.new(seed)
  _ = player.press("sa2mg1{"w".repeat(16)}\r")
  player
}

// What the app plays for the computer family whose turn it is.
pub fn rivals_move(game: Game) -> Event? {
  var app = App.new(game)
  app.advance()
  app.game.events.get(game.events.size)
}

// Each row is here with its styles, and as plain text.
pub data Screen { runs: List<List<Run>>, rows: List<Text> }

const header_row = 0
const shoppers_row = 5
const footer_row = 11
const race_row = 12
const cards_row = 14
const shelves_row = 18
const pantry_row = 20
const relatives_row = 21
const prompt_row = 22
const news_column = 51

pub fn Screen.text(self) -> Text { @rows.join("\n") }

pub fn Screen.contains(self, text: Str) -> Bool { @text().contains(text) }

// The time that's left, with its style.
pub fn Screen.clock(self) -> Run {
  clock = @runs[header_row].first_where(run => run.text.contains("Close")) else panic("it's shown")
  Run { text: clock.text.trim(), style: clock.style }
}

// Who stands in this lane, each with their basket.
pub fn Screen.line(self, lane: LaneIndex) -> List<Text> {
  rows = @rows[shoppers_row..footer_row]
  places = rows.map(row => single_spaced(row.split_text("│")[2 * lane + 1]))
  places.filter(place => not place.is_empty())
}

// The bottom edge of the four lanes, with their estimates.
pub fn Screen.lane_bottoms(self) -> Text { @rows[footer_row] }

// The estimate under each lane.
pub fn Screen.footers(self) -> List<Text> {
  edges = @rows[footer_row].split_text("╯").first_items(4)
  edges.map(edge => single_spaced(edge.replace("╰", "").replace("─", "")))
}

pub fn Screen.race(self) -> Text { @left_of_news(race_row) }

pub fn Screen.styled_race(self) -> [Run] { @runs[race_row] }

// What stands out in the race.
pub fn Screen.leader(self) -> Text { words_of(@styled_race().filter(run => run.style.reverse)) }

// The four cards, with one space between their words.
pub fn Screen.cards(self) -> List<Text> {
  List.filled_by(shelves_row - cards_row, at => single_spaced(@left_of_news(cards_row + at)))
}

// The items on the four cards that have a mark.
pub fn Screen.marks(self) -> Text {
  cards = @cards().join(" ")
  cards.words().filter(word => word.starts_with("~") or word.starts_with("✓")).join(" ")
}

pub fn Screen.pantry(self) -> Text { single_spaced(@left_of_news(pantry_row)) }

// What each of the three relatives is doing.
pub fn Screen.relatives(self) -> Text { single_spaced(@rows[relatives_row].cut_text("coupons").0) }

// The lines of the news, oldest first, each with its style.
pub fn Screen.news(self) -> List<Run> {
  var news = List<Run>()
  for row in race_row + 1..relatives_row {
    if @rows[row].char_count() <= news_column { break }
    news.push(@runs[row].last_where(run => not run.text.is_blank()) else panic("it has news"))
  }

  news
}

// All that's between the race and the prompt.
pub fn Screen.family_panel(self) -> Text { @rows[race_row + 1..prompt_row].join("\n") }

// What the game asks, or why it refused the last key.
pub fn Screen.prompt(self) -> Text { without_margin(@rows[prompt_row]) }

// The basket that's being filled, from a prompt such as "Gran takes PtMo".
pub fn Screen.basket(self) -> Text { @prompt().words().list()[2] }

pub fn Screen.key_hints(self) -> Text { without_margin(@rows[prompt_row + 1]) }

pub fn Screen.report(self) -> Report { Report.new(@rows[..prompt_row]) }

fn Screen.left_of_news(self, row: Size) -> Text {
  @rows[row].char_list().first_items(news_column).map(char => "{char}").join("").trim_end()
}

fn without_margin(row: Str) -> Text { row.strip_prefix(" ") else panic("it has a margin") }

// The rows of the closing report, with one space between their words.
pub data Report {
  outcome: Text,
  standings_heading: Text,
  standings: List<Text>,
  changes_heading: Text,
  changes: List<Text>,
  // The last row, if it explains the ★ by a line change.
  legend: Text?,
}

pub fn Report.new(page: [Text]) -> Report {
  var rows = page.map(row => single_spaced(row))
  legend = if rows[rows.size - 1].starts_with("★") { rows.pop() } else { none }
  while rows.last() == "" { _ = rows.pop() }
  Report {
    outcome: rows[2],
    standings_heading: rows[4],
    standings: rows[5..8],
    changes_heading: rows[9],
    changes: rows[10..],
    legend,
  }
}
