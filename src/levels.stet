// The cellars, in the order that they're played.

// In `picture`, `@` is where the player starts, and `s` is slime. cellar.stet has the other marks.
pub data Level { name: Text, picture: Text }

pub const levels: List<Level> = [
  Level {
    name: "The Coal Hole",
    picture: """
      ###########################
      #.........................#
      #.........................#
      #............#............#
      #............=............#
      #......sss...=............#
      #.....sssss..=............#
      #.@...sssss..=............D
      #.....sssss..=............#
      #......sss...=............#
      #............=............#
      #............#............#
      #.........................#
      #.........................#
      ###########################
      """,
  },
]
