// A player's game, tick by tick.
import ../game { Game }
import ../levels { Level }
import ./bot { Player }

// The game just before a tick, when the player has had its turn, and just after it.
pub data Tick { index: Int, before: Game, after: Game }

pub type Playthrough<P> { game: Game, player: P, max_ticks: Int?, index: Int = 0 }

// It goes on until the game is decided, or for `max_ticks` if that comes first.
pub fn play<P: Player>(take game: Game, take player: P, max_ticks: Int? = none) -> Playthrough<P> {
  Playthrough { game, player, max_ticks }
}

pub Playthrough<P: Player> is Iterator {
  fn next(edit self) -> Tick? {
    if @game.outcome is not :undecided or @max_ticks == @index { return none }
    @player.next_turn(@game).play(edit @game)
    before = copy @game
    @game.tick()
    @index += 1
    Tick { index: @index - 1, before, after: @game }
  }
}

// The game once it's decided.
pub fn play_to_end(game: Game, take player: any Player) -> Game {
  play(game, player).last()?.after else game
}

// A tough slime parts less often, so it takes this many times the play to see as much of that.
pub fn rounds_for(level: Level) -> Int {
  if level.hide is :tough { 3 } else { 1 }
}
