// The `d` attributes of the SVG paths that a green is drawn with.
import ../rules/green { Cell, Corner, Green, Tile, all_cells, cell_size }
import ../rules/vector { Vector }

// A patch is drawn this much too small, and a round stroke fills it out again.
pub const patch_rounding = 18

pub fn line(points: [Vector]) -> Text {
  "M" + points.map(point => "{point.x.round()} {point.y.round()}").join("L")
}

// All the ground that's inside the walls.
pub fn floor(green: Green) -> Text { all_cells.map(cell => ground_in(green, cell)).join("") }

// Every other cell, as a mower leaves them.
pub fn checks(green: Green) -> Text {
  all_cells
    .filter(cell => (cell.column + cell.row) % 2 == 0)
    .map(cell => ground_in(green, cell))
    .join("")
}

fn ground_in(green: Green, cell: Cell) -> Text {
  if green.tile(cell) == :wall { return "" }
  corners = Corner.all.filter(corner => green.tile(cell) != :bank(corner))
  line(corners.map(corner => cell.corner(corner.across, corner.down))) + "Z"
}

// Each cell that has this tile, joined to any like it that's to its right or below it.
pub fn patches(green: Green, tile: Tile) -> Text {
  side = cell_size - 2 * patch_rounding
  var outline = ""
  for cell in all_cells {
    if green.tile(cell) != tile { continue }
    (x, y) = (cell.column * cell_size + patch_rounding, cell.row * cell_size + patch_rounding)
    for (across, down) in [(0, 0), (1, 0), (0, 1)] {
      if green.tile(cell.moved(across, down)) == tile {
        outline.add("M{x} {y}h{side + across * cell_size}v{side + down * cell_size}H{x}Z")
      }
    }
  }

  outline
}
