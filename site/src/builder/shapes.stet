// The outlines of the greens, drawn side by side. T is the tee, O is the cup and # is wall.
import ../rules/green { Green, from_plan }

// The cup is up the screen, with little in the way.
pub const gentle = side_by_side("""
  #...#  ...##  .....  #....  .....  ##...
  #.O.#  .O.##  .O...  #..O.  ..O..  ...O.
  .....  ....#  .....  #....  .....  .....
  .....  .....  ##...  ....#  ..#..  ....#
  .....  #....  ##...  ....#  .....  #...#
  ..T..  ##.T.  ..T..  .T..#  #.T.#  #.T.#
  #...#  ##...  .....  ...##  #...#  #...#
  """)

// The cup is up the screen, but round a bend or two.
pub const winding = side_by_side("""
  .....  ...O.  #.O.#  O..##  .....  .....  O....
  O....  .....  .....  ...##  ..#O.  .#O#.  ##...
  ###..  ..###  .###.  #....  ..#..  .###.  .....
  ###..  .....  .###.  ###..  ..###  .....  ..#..
  .....  ###..  .....  ##...  .....  .....  ..###
  .T...  .T...  ..T..  ....#  #...T  #.T.#  ....T
  ....#  .....  #...#  T...#  #....  #...#  #....
  """)

// The ball has to go down the screen for some of the way, while others go up.
pub const tangled = side_by_side("""
  .....  #.T..  ....#  T...#  ##...  ..T..
  .....  #....  .....  ....#  ...#O  .....
  ..#..  ###..  .##..  ##...  ..###  .###.
  ..#..  .....  .O#..  ###..  .....  ..#..
  ..#O.  .....  ..#..  ..#..  ###..  ..#O.
  ..#..  ..###  ###..  O....  ..#..  .....
  T.###  ...O#  T....  .....  T....  #...#
  """)

fn side_by_side(drawing: Str) -> List<Green> {
  lines = drawing.lines().map(line => line.words().list())
  List.filled_by(lines[0].size, i => from_plan(lines.map(words => words[i]).join(" ")))
}
