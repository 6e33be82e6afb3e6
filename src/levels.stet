// The cellars, in the order that they're played.
import ./key { CarrySize }

// In `picture`, `@` is where the player starts, `s` is slime and `K` is slime that holds the key.
// cellar.stet has the other marks.
pub data Level { name: Text, carry_size: CarrySize, picture: Text }

pub const levels: List<Level> = [
  Level {
    name: "The Coal Hole",
    carry_size: 8,
    picture: """
      ###########################
      #.........................#
      #.........................#
      #............#............#
      #............=............#
      #......sss...=............#
      #.....sssss..=............#
      #.@...ssKss..=............D
      #.....sssss..=............#
      #......sss...=............#
      #............=............#
      #............#............#
      #.........................#
      #.........................#
      ###########################
      """,
  },
]
