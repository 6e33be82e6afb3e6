// The rules of one attempt at one cellar. This module knows nothing about the screen or the clock.
import random { Rng }
import ./cellar { Cellar, find_marks }
import ./grid { Direction, Spot, touches }
import ./instinct { Surroundings }
import ./levels { Level }
import ./light { Light }
import ./slime { Flow, Slime }

pub const tick_time = 100ms

pub type Game {
  pub readonly cellar: Cellar,
  pub readonly slime: Slime,
  pub readonly player: Spot,
  pub readonly is_hooded: Bool = false,
  rng: Rng,
}
  // The player is never in a wall or a grate, or under the slime.
  claim @cellar.tile(@player) == :floor and not @slime.has(@player)

  // The slime is never in a wall or the door.
  claim every cell in @slime.cells { @cellar.tile(cell) is :floor | :grate }

pub fn Game.new(level: Level, seed: Int) -> Game {
  cellar = Cellar.new(level.picture)
  [player] = find_marks(level.picture, '@') else panic("a level has one player")
  slime = Slime.new(find_marks(level.picture, 's'))
  if cellar.tile(player) != :floor or slime.has(player) { panic("the player starts on bare floor") }
  if slime.cells.any(cell => cellar.tile(cell) != :floor) { panic("the slime starts on the floor") }
  Game { cellar, slime, player, rng: random.new(seed) }
}

pub fn Game.walk(edit self, direction: Direction) {
  claim @player == old @player or touches(old @player, @player)

  target = @player.step(direction)
  if @cellar.tile(target).admits_player and not @slime.has(target) { @player = target }
}

// A hooded lantern gives no light, so the player can go around the slime without pushing it.
pub fn Game.toggle_hood(edit self) { @is_hooded = not @is_hooded }

pub fn Game.light(self) -> Light {
  if @is_hooded { Light.darkness() } else { Light.cast(@cellar, @player) }
}

// Lets `tick_time` pass.
pub fn Game.tick(edit self) {
  claim @slime.cells.size == old @slime.cells.size

  light = @light()
  around = Surroundings { cellar: @cellar, light, player: @player }
  for flow in instinct.plan(around, @slime, edit @rng) {
    invariant @slime.cells.size == old @slime.cells.size

    @ooze(flow)
  }
}

fn Game.ooze(edit self, flow: Flow) {
  require @slime.has(flow.from) and not @slime.has(flow.to)
  require @cellar.tile(flow.to).admits_slime and flow.to != @player

  claim @slime.cells.size == old @slime.cells.size

  @slime.flow(flow)
}
