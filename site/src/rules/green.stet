// A green is a small grid of tiles, with a tee and a cup.
import ./vector { Vector }

pub const columns = 5
pub const rows = 7
pub const cell_count = columns * rows

// Every length in the game is in these units, which are also those of the drawing.
pub const cell_size = 100

pub table Direction | across: Int | down: Int {
  north             | 0           | -1
  east              | 1           | 0
  south             | 0           | 1
  west              | -1          | 0
}

pub table Corner | across: Int | down: Int {
  north_west     | -1          | -1
  north_east     | 1           | -1
  south_east     | 1           | 1
  south_west     | -1          | 1
}

// A slope falls toward its direction. A bank is a wall that cuts off one corner of its cell.
pub type Tile = grass | sand | ice | water | slope(Direction) | wall | bank(Corner) | drum

// Whether a ball can get across a cell that has this tile.
pub fn Tile.is_passable(self) -> Bool { self is not :wall | :water | :drum }

// A cell may be outside the grid, where everything is wall.
pub data Cell { column: Int, row: Int }

pub const all_cells: List<Cell> =
  List.filled_by(cell_count, i => Cell { column: i % columns, row: i / columns })

pub fn Cell.is_inside(self) -> Bool { 0 <= @column < columns and 0 <= @row < rows }
pub fn Cell.index(self) -> Int { @row * columns + @column }

pub fn Cell.moved(self, across: Int, down: Int) -> Cell {
  Cell { column: @column + across, row: @row + down }
}

pub fn Cell.center(self) -> Spot {
  Spot { x: @column * cell_size + cell_size / 2, y: @row * cell_size + cell_size / 2 }
}

// The corner that's on the given sides of the center, each of which is 1 or -1.
pub fn Cell.corner(self, across: Int, down: Int) -> Vector {
  @center().vector() + Vector { x: F64(across), y: F64(down) } * F64(cell_size / 2)
}

// The two ends of the face of a bank in this cell.
pub fn Cell.bank_face(self, corner: Corner) -> (Vector, Vector) {
  (@corner(corner.across, -corner.down), @corner(-corner.across, corner.down))
}

pub fn cell_at(point: Vector) -> Cell { Cell { column: line_at(point.x), row: line_at(point.y) } }

// The column or row that a coordinate is in.
pub fn line_at(coordinate: F64) -> Int {
  (coordinate / F64(cell_size)).floor().to_int_clamped(-1, rows)
}

// Where a ball rests. It's in whole units, so that two rounds can be compared exactly.
pub data Spot { x: Int, y: Int }

pub fn Spot.vector(self) -> Vector { Vector { x: F64(@x), y: F64(@y) } }

// This rounds down, so that the spot is in the same cell as the point.
pub fn spot_near(point: Vector) -> Spot {
  Spot { x: point.x.floor().to_int_clamped(), y: point.y.floor().to_int_clamped() }
}

pub data Green { tiles: [Tile; cell_count], tee: Cell, cup: Cell }

pub fn Green.tile(self, cell: Cell) -> Tile {
  if cell.is_inside() { @tiles[cell.index()] } else { :wall }
}

pub fn Green.lay(edit self, cell: Cell, tile: Tile) { @tiles[cell.index()] = tile }

// For each cell, the fewest steps to the cup over passable cells, or none if there's no way.
pub fn Green.steps_to_cup(self) -> List<Int?> {
  var steps: List<Int?> = List.filled(cell_count, none)
  var queue = Deque<(Cell, Int)>()
  queue.push_back((@cup, 0))
  while queue.pop_front() is some((cell, count)) {
    if not @tile(cell).is_passable() or steps[cell.index()] is not none { continue }
    steps[cell.index()] = count
    for way in Direction.all {
      queue.push_back((cell.moved(way.across, way.down), count + 1))
    }
  }

  steps
}

// Whether there's a way to the cup from every cell that a ball can cross.
pub fn Green.is_connected(self) -> Bool {
  steps = @steps_to_cup()
  all_cells.all(cell => not @tile(cell).is_passable() or steps[cell.index()] is not none)
}

// Reads a plan from the source code. It has a word for each row, with T at the tee and O at the
// cup.
pub fn from_plan(plan: Str) -> Green {
  marks = plan.replace(" ", "")
  if marks.size != cell_count { panic("a plan needs a mark for each cell") }
  var tiles = [Tile.grass; cell_count]
  for i, mark in marks.bytes { tiles[i] = tile_marked(mark) }
  tee = marks.bytes.find('T') else panic("a plan needs a tee")
  cup = marks.bytes.find('O') else panic("a plan needs a cup")
  Green { tiles, tee: all_cells[tee], cup: all_cells[cup] }
}

table tile_marked(mark: u8) -> Tile {
  '#'  => :wall
  's'  => :sand
  'i'  => :ice
  'w'  => :water
  'd'  => :drum
  '^'  => :slope(:north)
  '>'  => :slope(:east)
  'v'  => :slope(:south)
  '<'  => :slope(:west)
  else => :grass
}
