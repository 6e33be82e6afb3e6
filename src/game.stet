// The rules of one attempt at one cellar. This module knows nothing about the screen or the clock.
import random { Rng }
import ./cellar { Cellar, find_marks }
import ./grid { Direction, Spot, touches }
import ./instinct { Surroundings }
import ./key { CarrySize, DoorKey, settle }
import ./levels { Level }
import ./light { Light }
import ./slime { Flow, Slime }

pub const tick_time = 100ms

pub type Game {
  pub readonly cellar: Cellar,
  pub readonly slime: Slime,
  pub readonly key: DoorKey,
  pub readonly carry_size: CarrySize,
  pub readonly player: Spot,
  pub readonly is_hooded: Bool = false,
  rng: Rng,
}
  // The player is never in a wall or a grate, or under the slime.
  claim @cellar.tile(@player) == :floor and not @slime.has(@player)

  // The slime is never in a wall or the door.
  claim every cell in @slime.cells { @cellar.tile(cell) is :floor | :grate }

  // The key is carried exactly when its own blob is big enough.
  claim if @key is :swallowed(at) { @slime.has(at) and @slime.blob_at(at).size >= @carry_size }
  claim if @key is :dropped(at) { @slime.blob_at(at).size < @carry_size }

  // A dropped key is never in a wall, or under the player's feet.
  claim if @key is :dropped(at) { @cellar.tile(at) is :floor | :grate and at != @player }

pub fn Game.new(level: Level, seed: Int) -> Game {
  cellar = Cellar.new(level.picture)
  [player] = find_marks(level.picture, '@') else panic("a level has one player")
  [key_spot] = find_marks(level.picture, 'K') else panic("a level has one key")
  slime = Slime.new(find_marks(level.picture, 's') + [key_spot])
  if cellar.tile(player) != :floor or slime.has(player) { panic("the player starts on bare floor") }
  if slime.cells.any(cell => cellar.tile(cell) != :floor) { panic("the slime starts on the floor") }
  key = settle(key_spot, slime, level.carry_size)
  Game { cellar, slime, key, carry_size: level.carry_size, player, rng: random.new(seed) }
}

// Walking at a dropped key snatches it, even from a grate or a puddle.
pub fn Game.walk(edit self, direction: Direction) {
  claim @player == old @player or touches(old @player, @player)
  claim @key == if old @key == :dropped((old @player).step(direction)) { :held } else { old @key }

  target = @player.step(direction)
  if @key == :dropped(target) { @key = :held }
  if @cellar.tile(target).admits_player and not @slime.has(target) { @player = target }
}

// A hooded lantern gives no light, so the player can go around the slime without pushing it.
pub fn Game.toggle_hood(edit self) { @is_hooded = not @is_hooded }

pub fn Game.light(self) -> Light {
  if @is_hooded { Light.darkness() } else { Light.cast(@cellar, @player) }
}

// Lets `tick_time` pass.
pub fn Game.tick(edit self) {
  claim @slime.cells.size == old @slime.cells.size

  light = @light()
  dropped_key = if @key is :dropped(at) { some(at) } else { none }
  around = Surroundings { cellar: @cellar, light, player: @player, dropped_key }
  for flow in instinct.plan(around, @slime, edit @rng) {
    invariant @slime.cells.size == old @slime.cells.size

    @ooze(flow)
  }

  if @key is :swallowed(at) {
    @key = settle(instinct.drift(@slime, light, at, edit @rng), @slime, @carry_size)
  }
}

fn Game.ooze(edit self, flow: Flow) {
  require @slime.has(flow.from) and not @slime.has(flow.to)
  require @cellar.tile(flow.to).admits_slime and flow.to != @player

  claim @slime.cells.size == old @slime.cells.size

  // A cell that drains away leaves the key to a neighbor, so the key never jumps or falls out of a
  // blob that could carry it.
  claim if old @key is :swallowed(before) {
    @key.spot() is some(at) and @slime.has(at) and (at == before or touches(before, at))
  }

  claim if old @key is :dropped(before) { @key.spot() == before }
  claim (@key is :held) == (old @key is :held)

  var key_spot = @key.spot()
  if @key == :swallowed(flow.from) {
    neighbors = @slime.neighbors(flow.from)
    key_spot = neighbors[@rng.below(neighbors.size)]
  }

  @slime.flow(flow)
  if key_spot is some(at) { @key = settle(at, @slime, @carry_size) }
}
