// The rules of one attempt at one cellar. This module knows nothing about the screen or the clock.
import ./cellar { Cellar, find_marks }
import ./grid { Direction, Spot, touches }
import ./levels { Level }

pub type Game { pub readonly cellar: Cellar, pub readonly player: Spot }
  // The player is never in a wall or a grate.
  claim @cellar.tile(@player) == :floor

pub fn Game.new(level: Level) -> Game {
  cellar = Cellar.new(level.picture)
  [player] = find_marks(level.picture, '@') else panic("a level has one player")
  if cellar.tile(player) != :floor { panic("the player starts on the floor") }
  Game { cellar, player }
}

pub fn Game.walk(edit self, direction: Direction) {
  claim @player == old @player or touches(old @player, @player)

  target = @player.step(direction)
  if @cellar.tile(target).admits_player { @player = target }
}
