// The cellars, in the order that they're played.

// In `picture`, `@` is where the player starts. cellar.stet has the other marks.
pub data Level { name: Text, picture: Text }

pub const levels: List<Level> = [
  Level {
    name: "The Coal Hole",
    picture: """
      ###########################
      #.........................#
      #.........................#
      #............#............#
      #............=............#
      #............=............#
      #............=............#
      #.@..........=............D
      #............=............#
      #............=............#
      #............=............#
      #............#............#
      #.........................#
      #.........................#
      ###########################
      """,
  },
]
