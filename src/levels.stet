// The cellars, in the order that they're played.
import ./instinct/hide { Hide }
import ./key { CarrySize }

// How long the water takes to reach the ceiling.
pub type FloodTime = Duration where it >= 1s

// In `picture`, `@` is where the player starts, `s` is slime and `K` is slime that holds the key.
// cellar.stet and gate.stet have the other marks.
pub data Level {
  name: Text,
  carry_size: CarrySize,
  flood_time: FloodTime,
  hide: Hide = :soft,
  picture: Text,
}

pub const levels: List<Level> = [
  Level {
    name: "The Coal Hole",
    carry_size: 9,
    flood_time: 90s,
    picture: """
      ###########################
      #.........................#
      #.........................#
      #............#............#
      #............=............#
      #......sss...=............#
      #.....sssss..=............#
      #.@...ssKss..=............D
      #.....sssss..=............#
      #......sss...=............#
      #............=............#
      #............#............#
      #.........................#
      #.........................#
      ###########################
      """,
  },
  Level {
    name: "The Wine Racks",
    carry_size: 7,
    flood_time: 90s,
    picture: """
      ###############################
      #.............................#
      #.............................#
      #.......#......#......#.......#
      #.......=......=......=.......#
      #.......=.ssss.=......=.......#
      #.......=ssssss=......=.......#
      #.......=ssKsss=......=.......#
      D.@.....=ssssss=......=.......#
      #.......=.ssss.=......=.......#
      #.......=..ss..=......=.......#
      #.......=......=......=.......#
      #.......=......=......=.......#
      #.......#......#......#.......#
      #.............................#
      #.............................#
      ###############################
      """,
  },
  Level {
    name: "The Cistern",
    carry_size: 6,
    flood_time: 80s,
    picture: """
      #################D#################
      ###.............................###
      #................@................#
      #....##.....................##....#
      #....##.....#=========#.....##....#
      #.................................#
      #.................................#
      #.......#......sssss......#.......#
      #.......=.....sssssss.....=.......#
      #.......=.....sssKsss.....=.......#
      #.......=.....sssssss.....=.......#
      #.......#.....sssssss.....#.......#
      #...............sss...............#
      #....##.....#=========#.....##....#
      #....##.....................##....#
      ###.............................###
      ###################################
      """,
  },
  Level {
    name: "The Cages",
    carry_size: 4,
    flood_time: 70s,
    picture: """
      #######################################
      #...........#.............#...........#
      #.@.........=.............=...........#
      #...........=.............=...........#
      #.....................................#
      #.....................................#
      #...........=.............=...........#
      ###===..===###====...====###===..===###
      #...........=.............=...........#
      #...........=....sssss....=...........#
      #...........=...sssssss...=...........#
      #...............sssKsss...............#
      #...............sssssss...............#
      #...........=...sssssss...=...........#
      #...........=...sssssss...=...........#
      #...........=.....sss.....=...........#
      #...........#.............#...........D
      #######################################
      """,
  },
  Level {
    name: "The Undercroft",
    carry_size: 3,
    flood_time: 70s,
    picture: """
      #######################################
      #.....................................#
      #.....................................#
      #....#=====#...............#=====#....#
      #....=.........sssssssss.........=....#
      #....=........sssssssssss........=....#
      #....=........sssssKsssss........=....#
      #....#........sssssssssss........#....#
      #..............sssssssss..............#
      #................sssss................#
      #....#...........................#....#
      #....=.......#====#.#====#.......=....#
      #....=...........................=....#
      #....=...........................=....#
      #....#=====#...............#=====#....#
      #..................@..................#
      #.....................................#
      ###################D###################
      """,
  },
  Level {
    name: "The Sluice",
    carry_size: 10,
    flood_time: 90s,
    hide: :tough,
    picture: """
      ###################################
      ###..............#..............###
      #.....#===#......#................#
      #................#................#
      #................#................#
      #................#................#
      #......sssss.....|................#
      #.....sssssss....|................#
      #.@...sssKsss....|................D
      #.....sssssss....|................#
      #......sssss.....|................#
      #................#................#
      #................#................#
      #................#................#
      #................#......#===#.....#
      ###..............#..............###
      ###################################
      """,
  },
  Level {
    name: "The Three Vaults",
    carry_size: 8,
    flood_time: 100s,
    hide: :tough,
    picture: """
      #######################################
      #............#...........#............#
      #............|...........#....#===#...#
      #............|...........#............#
      #............|...........#............#
      #............|...........#............#
      #............#...sssss...#............#
      #............#..sssssss..#............#
      D............#..sssKsss..#............#
      #............#..sssssss..#............#
      #............#..sssssss..#............#
      #............#...sssss...#............#
      #............#...........|............#
      #............#...........|............#
      #............#.....@.....|............#
      #...#===#....#...........|............#
      #............#...........#............#
      #######################################
      """,
  },
  Level {
    name: "The Oubliette",
    carry_size: 7,
    flood_time: 110s,
    hide: :tough,
    picture: """
      #######################################
      ###................#................###
      #.......sssss......|..........#==#....#
      #.@...sssssssss....|..................#
      #....sssssKsssss...|..................#
      #....sssssssssss...|..................#
      #.....sssssssss....#..................#
      #.......sss......#####................#
      #######-----###############-----#######
      #................#####................#
      #..................#..................#
      #..................#..................#
      #..................|..................#
      #..................|..................#
      #..................|..................#
      #....#==#..........|..................#
      ###................#................###
      ############################D##########
      """,
  },
]
