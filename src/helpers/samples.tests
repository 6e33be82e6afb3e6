// Games in small cellars, for the tests. levels.stet says what the marks in a picture mean.
import random
import ../game { Game, tick_time }
import ../grid { Spot }
import ../key { CarrySize }
import ../levels { FloodTime, Level }

pub fn spot(x: Int, y: Int) -> Spot { Spot { x, y } }

pub fn game_of(
  picture: Str,
  carry_size: CarrySize = 3,
  seed: Int = 1,
  flood_time: FloodTime = 100s,
) -> Game {
  Game.new(Level { name: "Test", carry_size, flood_time, picture }, seed)
}

pub fn wait(edit game: Game, time: Duration) {
  for _ in 0..time.ms() / tick_time.ms() { game.tick() }
}

// A cramped cellar of 7 by 7, with a random mix of walls, grates and slime.
pub fn jumble(seed: Int) -> Text {
  var rng = random.new(seed)
  var marks = List.filled_by(46, _ => ".....ssss=#".bytes[rng.below(11)])
  marks.extend("@KD")
  rng.shuffle(edit marks)
  marks.chunks(7).map(row => row.utf8_lossy()).join("\n")
}

// A jumble with two gates across it.
pub fn gated_jumble(seed: Int) -> Text {
  rows = jumble(seed).lines().map(row => "{row}")
  (rows[..2] + ["#-----#"] + rows[2..5] + [".#---#s"] + rows[5..]).join("\n")
}

pub const beside_a_gate = """
  ..#...#K
  ..|...##
  .@|.....
  ..|.....
  ..#.....
  """

// For each spot of the first gate, whether it's shut.
pub fn shut_spots(game: Game) -> List<Bool> { game.gates.all[0].spots.map(at => game.is_shut(at)) }
