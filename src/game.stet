// The rules of one attempt at one cellar. This module knows nothing about the screen or the clock.
import random { Rng }
import ./cellar { Cellar, find_marks }
import ./gate { Gates }
import ./grid { Direction, Spot, touches }
import ./hook
import ./instinct
import ./instinct/drift { drift }
import ./instinct/hide { Hide }
import ./instinct/surroundings { Surroundings }
import ./key { CarrySize, DoorKey, Still, is_fair_step, is_fair_trail, settle }
import ./levels { Level }
import ./light { Light }
import ./slime { Flow, Slime }

pub const tick_time = 100ms

pub type Outcome = undecided | escaped | drowned

pub type Game {
  pub readonly cellar: Cellar,
  pub readonly gates: Gates,
  pub readonly slime: Slime,
  pub readonly key: DoorKey,
  pub readonly carry_size: CarrySize,
  pub readonly player: Spot,
  // How many ticks have passed since the player came to that spot.
  pub readonly ticks_on_spot: Size = 0,
  pub readonly is_hooded: Bool = false,
  pub readonly flood_ticks: Size,
  pub readonly ticks_left: Size,
  pub readonly outcome: Outcome = :undecided,
  hide: Hide,
  rng: Rng,
  // Every instant of the latest tick, in which the key may be dropped and swallowed several times.
  trail: ProofOnly<List<Still>> = proof_only([]),
}
  // The player is never in a wall or a grate, or under the slime.
  claim @cellar.tile(@player) == :floor and not @slime.has(@player)

  // The slime is never in a wall or the door.
  claim every cell in @slime.cells { @cellar.tile(cell) is :floor | :grate }

  // The key is carried exactly when its own blob is big enough.
  claim if @key is :swallowed(at) { @slime.has(at) and @slime.blob_at(at).size >= @carry_size }
  claim if @key is :dropped(at) { @slime.blob_at(at).size < @carry_size }

  // A dropped key is never in a wall, or under the player's feet.
  claim if @key is :dropped(at) { @cellar.tile(at) is :floor | :grate and at != @player }

  // Nobody escapes without the key, and the player drowns exactly when the water is at the top.
  claim if @outcome is :escaped { @key is :held }
  claim (@outcome is :drowned) == (@ticks_left == 0)
  claim @ticks_left <= @flood_ticks

  // Nothing that happens changes the number of slime cells, the carrying size, the time allowed or
  // the cellar, or takes the key from the player's hand.
  claim every method {
    @slime.cells.size == old @slime.cells.size
      and @carry_size == old @carry_size
      and @flood_ticks == old @flood_ticks
      and identical(@cellar, old @cellar)
      and if old @key is :held { @key is :held }
  }

  // The water never goes down, and an ending is final.
  claim every method {
    @ticks_left <= old @ticks_left
      and if old @outcome is not :undecided { @outcome == old @outcome }
  }

  // The time on a spot runs with the water's, and starts again only when the player moves.
  claim every method {
    passed = old @ticks_left - @ticks_left
    @ticks_on_spot == if @player == old @player { old @ticks_on_spot + passed } else { 0 }
  }

  // Nothing gets into a shut spot of a gate.
  claim every method {
    every spot: Spot {
      if (old self).is_shut(spot) { @is_vacant(spot) }
    }
  }

pub fn Game.new(level: Level, seed: Int) -> Game {
  claim result.carry_size == level.carry_size

  // The player has all of the level's time, to the last whole tick.
  claim 0s <= level.flood_time - result.time_left() < tick_time
  claim result.ticks_left == result.flood_ticks and result.ticks_on_spot == 0

  claim result.outcome is :undecided and result.key is not :held and not result.is_hooded
  claim every gate in result.gates.all { gate.state is :open }

  cellar = Cellar.new(level.picture)
  [player] = find_marks(level.picture, '@') else panic("a level has one player")
  [key_spot] = find_marks(level.picture, 'K') else panic("a level has one key")
  slime = Slime.new(find_marks(level.picture, 's') + [key_spot])
  if cellar.tile(player) != :floor or slime.has(player) { panic("the player starts on bare floor") }
  if slime.cells.any(cell => cellar.tile(cell) != :floor) { panic("the slime starts on the floor") }
  key = settle(key_spot, slime, level.carry_size)
  flood_ticks = level.flood_time.ms() / tick_time.ms()
  Game {
    cellar,
    gates: Gates.new(level.picture),
    slime,
    key,
    carry_size: level.carry_size,
    player,
    flood_ticks,
    ticks_left: flood_ticks,
    hide: level.hide,
    rng: random.new(seed),
  }
}

// Which spots are shut isn't stored, so each one shuts in the instant that it's left empty.
pub fn Game.is_shut(self, spot: Spot) -> Bool { @gates.bar(spot) and @is_vacant(spot) }

fn Game.is_vacant(self, spot: Spot) -> Bool {
  spot != @player and not @slime.has(spot) and @key.spot() != spot
}

// Walking at a dropped key snatches it, even from a grate or a puddle.
pub fn Game.walk(edit self, direction: Direction) {
  claim @player == old @player or touches(old @player, @player)
  claim identical(self, Game {
    ..old self,
    player: @player,
    ticks_on_spot: @ticks_on_spot,
    key: @key,
    outcome: @outcome,
  })

  claim if old @outcome is :undecided {
    ahead = (old @player).step(direction)
    is_clear =
      @cellar.tile(ahead) is :floor and not @slime.has(ahead) and not (old self).is_shut(ahead)
    @player == (if is_clear { ahead } else { old @player })
      and @key == (if old @key == :dropped(ahead) { :held } else { old @key })
      and (@outcome is :escaped) == (@key is :held and @cellar.tile(ahead) is :door)
  } else {
    identical(self, old self)
  }

  if @outcome is not :undecided { return }
  target = @player.step(direction)
  can_enter = @cellar.tile(target).admits_player and not @slime.has(target) and not @is_shut(target)
  if @key == :dropped(target) { @key = :held }
  if @key is :held and @cellar.tile(target) is :door { @outcome = :escaped }
  if can_enter { (@player, @ticks_on_spot) = (target, 0) }
}

// Whether casting the boathook would get the key.
pub fn Game.can_hook(self) -> Bool {
  // This has its own square of the reach and its own list of what stops the hook, since it's what
  // hook.stet and `admits_key` are held to.
  claim result
    == (@outcome is :undecided
      and @key is :dropped(at)
      and @player.squared_distance_to(at) <= 9
      and hook.is_clear_line(@player, at, spot => {
        @cellar.tile(spot) is not :wall | :door and not @is_shut(spot)
      }))

  :dropped(at) = @key else return false
  @outcome is :undecided and hook.reaches(@player, at, spot => @admits_key(spot))
}

// The key can be dragged under slime, and between a grate's bars.
fn Game.admits_key(self, spot: Spot) -> Bool {
  @cellar.tile(spot) is :floor | :grate and not @is_shut(spot)
}

pub fn Game.cast_hook(edit self) {
  claim identical(self, Game {
    ..old self,
    key: if (old self).can_hook() { :held } else { old @key },
  })

  // It never takes the key from a blob that's big enough to carry it.
  claim if (old @key).spot() is some(at) and @slime.blob_at(at).size >= @carry_size {
    @key == old @key
  }

  if @can_hook() { @key = :held }
}

// A hooded lantern gives no light, so the player can go around the slime without pushing it.
pub fn Game.toggle_hood(edit self) {
  claim identical(self, Game { ..old self, is_hooded: not old @is_hooded })

  @is_hooded = not @is_hooded
}

pub fn Game.drop_gate(edit self) {
  claim identical(self, Game { ..old self, gates: @gates })

  @gates.drop_nearest(@player)
}

pub fn Game.wind_gate(edit self) {
  claim identical(self, Game { ..old self, gates: @gates })

  @gates.wind_nearest(@player)
}

pub fn Game.light(self) -> Light {
  if @is_hooded { return Light.darkness() }
  shut = @gates.all.flat_map(gate => gate.spots.filter(spot => @is_shut(spot)))
  Light.cast(@cellar, @player, shut)
}

// Lets `tick_time` pass.
pub fn Game.tick(edit self) {
  claim @player == old @player and @is_hooded == old @is_hooded
  claim (@key is :held) == (old @key is :held)
  claim if old @outcome is :undecided {
    @ticks_left == old @ticks_left - 1 and @outcome is not :escaped
  } else {
    identical(self, old self)
  }

  // The key never jumps, however many cells move and wherever it drifts.
  claim if old @outcome is :undecided { is_fair_trail(@trail, (old self).still(), @still()) }
  claim @leaves_where_it_fell(old @key)

  // No slime enters a dropped gate even for an instant, so none passes through a shut one.
  claim if old @outcome is :undecided {
    every still in @trail { (old self).keeps_out(still.slime) }
  }

  if @outcome is not :undecided { return }
  @move_slime()
  @gates.tick()
  @ticks_on_spot += 1
  @ticks_left -= 1
  if @ticks_left == 0 { @outcome = :drowned }
}

pub fn Game.time_left(self) -> Duration { tick_time * @ticks_left }

// From 0, when the cellar is dry, to 1.
pub fn Game.water_level(self) -> F64 { 1.0 - F64(@ticks_left) / F64(@flood_ticks) }

spec fn Game.still(self) -> Still { Still { slime: @slime, key: @key } }

// Whether a later slime is in a dropped gate only where this game's is.
spec fn Game.keeps_out(self, later: Slime) -> Bool {
  every cell in later.cells {
    if @gates.bar(cell) { @slime.has(cell) }
  }
}

// A key that had dropped stays where it fell, unless a blob that was big enough covered it there
// at some instant of the trail.
spec fn Game.leaves_where_it_fell(self, earlier: DoorKey) -> Bool {
  if earlier is :dropped(at) {
    @key == :dropped(at) or any still in @trail { still.slime.blob_at(at).size >= @carry_size }
  }
}

fn Game.move_slime(edit self) {
  claim identical(@gates, old @gates)
  claim every still in @trail { (old self).keeps_out(still.slime) }
  claim is_fair_trail(@trail, (old self).still(), @still())
  claim @leaves_where_it_fell(old @key)

  light = @light()
  dropped_key = if @key is :dropped(at) { some(at) } else { none }
  around = Surroundings {
    cellar: @cellar,
    gates: @gates,
    light,
    player: @player,
    hide: @hide,
    dropped_key,
  }

  flows = instinct.plan(around, @slime, edit @rng)
  @trail = proof_only([@still()])
  for done, flow in flows {
    invariant every spot: Spot {
      @slime.has(spot) == (old @slime).has_after(flows[..done], spot)
    }

    invariant every still in @trail { (old self).keeps_out(still.slime) }
    invariant is_fair_trail(@trail, (old self).still(), @still())
    invariant @leaves_where_it_fell(old @key)

    @ooze(flow)
    @trail = proof_only(@trail + [@still()])
  }

  if @key is :swallowed(at) {
    @key = settle(drift(@slime, light, at, edit @rng), @slime, @carry_size)
    @trail = proof_only(@trail + [@still()])
  }
}

// Makes one of the flows that instinct.stet proposed.
fn Game.ooze(edit self, flow: Flow) {
  require @slime.has(flow.from) and not @slime.has(flow.to)
  require @cellar.tile(flow.to).admits_slime and flow.to != @player

  // No plan can fail those checks, and so stop the game.
  proved require @slime.has(flow.from) and not @slime.has(flow.to)
  proved require @cellar.tile(flow.to).admits_slime and flow.to != @player

  // This one would search the gates for each cell that moves, so it's only proved.
  proved require not @gates.bar(flow.to)

  claim @slime.follows(old @slime, flow)

  // A cell that drains away leaves the key to a neighbor, so the key never jumps or falls out of a
  // blob that could carry it.
  claim is_fair_step((old self).still(), @still())
  claim (@key is :held) == (old @key is :held)

  var key_spot = @key.spot()
  if @key == :swallowed(flow.from) {
    neighbors = @slime.neighbors(flow.from)

    // A blob that carries the key has a second cell, so this choice can't stop the game.
    prove neighbors.size > 0
    key_spot = neighbors[@rng.below(neighbors.size)]
  }

  @slime.flow(flow)
  if key_spot is some(at) { @key = settle(at, @slime, @carry_size) }
}
