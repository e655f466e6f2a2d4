// The state of the interface, and what each key does to it.
import extra/tui { Key }
import ./game { Action, Game }
import ./rivals

pub type App { pub readonly game: Game, pub readonly has_quit: Bool = false }

pub fn App.new(seed: u32) -> App { App { game: Game.new(seed) } }

// Whether a computer family or the registers have to move before the player can.
pub fn App.is_busy(self) -> Bool { not @game.is_closed() and @game.turn() != :yours }

// Plays one computer family's turn, or one second at the registers.
pub fn App.advance(edit self) {
  if not @is_busy() { return }
  family = @game.turn() else return @game.tick()
  @game.play(rivals.choose(@game.outlook(family))) catch refusal {
    panic("a computer family's action was refused: {refusal}")
  }
}

// Any key skips to the player's turn first, so typing ahead plays just as typing slowly does.
pub fn App.press(edit self, key: Key) {
  while @is_busy() { @advance() }
  match key {
    :char('q') => @has_quit = true
    :char('w') if not @game.is_closed() => @play(:wait)
    else => {}
  }
}

fn App.play(edit self, action: Action) {
  @game.play(action) catch _ { panic("waiting is always allowed") }
}
