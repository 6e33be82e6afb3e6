// The cellars, in the order that they're played.
import ./key { CarrySize }

// How long the water takes to reach the ceiling.
pub type FloodTime = Duration where it >= 1s

// In `picture`, `@` is where the player starts, `s` is slime and `K` is slime that holds the key.
// cellar.stet has the other marks.
pub data Level { name: Text, carry_size: CarrySize, flood_time: FloodTime, picture: Text }

pub const levels: List<Level> = [
  Level {
    name: "The Coal Hole",
    carry_size: 8,
    flood_time: 90s,
    picture: """
      ###########################
      #.........................#
      #.........................#
      #............#............#
      #............=............#
      #......sss...=............#
      #.....sssss..=............#
      #.@...ssKss..=............D
      #.....sssss..=............#
      #......sss...=............#
      #............=............#
      #............#............#
      #.........................#
      #.........................#
      ###########################
      """,
  },
]
