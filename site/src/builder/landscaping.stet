// Turns a bare outline into one bandmate's green.
import random { Rng }
import ../rules/band { Member }
import ../rules/green { Cell, Corner, Direction, Green, Tile, all_cells, columns }

const tries_for_a_patch = 80

// Each green gets `patches` of the hazard that its player's home is known for, and may get a bunker
// or a slope besides.
pub fn landscape(shape: Green, member: Member, patches: Int, edit rng: Rng) -> Green {
  var green = if rng.chance(0.5) { mirrored(shape) } else { shape }
  add_banks(edit green, edit rng)
  for _ in 0..patches {
    hazard = local_hazard(member, edit rng)
    add_patch(edit green, hazard, edit rng)
  }

  if rng.chance(0.35 * F64(patches)) {
    extra = if rng.chance(0.5) { Tile.sand } else { any_slope(edit rng) }
    add_patch(edit green, extra, edit rng)
  }

  green
}

fn local_hazard(member: Member, edit rng: Rng) -> Tile {
  match member {
    :marge => :sand
    :dex => :drum
    :ola => any_slope(edit rng)
    :juno => :water
    :rory => :ice
  }
}

fn any_slope(edit rng: Rng) -> Tile { :slope(Direction.all[rng.below(Direction.all.size)]) }

fn mirrored(shape: Green) -> Green {
  var green = Green { ..shape, tee: opposite(shape.tee), cup: opposite(shape.cup) }
  for cell in all_cells { green.lay(opposite(cell), shape.tile(cell)) }
  green
}

fn opposite(cell: Cell) -> Cell { Cell { ..cell, column: columns - 1 - cell.column } }

fn is_free(green: Green, cell: Cell) -> Bool {
  green.tile(cell) == :grass and cell != green.tee and cell != green.cup
}

// Only some corners are banked, since the square ones are where a ball can be parked.
fn add_banks(edit green: Green, edit rng: Rng) {
  for cell in all_cells {
    corners = Corner.all.filter(corner => is_walled(green, cell, corner))
    if corners is [corner] and is_free(green, cell) and rng.chance(0.45) {
      green.lay(cell, :bank(corner))
    }
  }
}

fn is_walled(green: Green, cell: Cell, corner: Corner) -> Bool {
  [(corner.across, 0), (0, corner.down), (corner.across, corner.down)].all(
    ((across, down)) => green.tile(cell.moved(across, down)) == :wall
  )
}

// Lays the tile over some free grass, unless that would cut part of the green off from the cup.
// A hazard that no ball meets is dull, so the first half of the tries must get in the way.
fn add_patch(edit green: Green, tile: Tile, edit rng: Rng) {
  way = direct_way(green)
  for attempt in 0..tries_for_a_patch {
    patch = any_patch(tile, edit rng)
    if not patch.all(cell => is_free(green, cell)) { continue }
    if attempt < tries_for_a_patch / 2 and not patch.any(cell => way.has(cell)) { continue }
    var changed = green
    for cell in patch { changed.lay(cell, tile) }
    if changed.is_connected() {
      green = changed
      return
    }
  }
}

// The cells that are on any shortest way from the tee to the cup.
fn direct_way(green: Green) -> List<Cell> {
  to_cup = green.steps_to_cup()
  to_tee = Green { ..green, cup: green.tee }.steps_to_cup()
  all_cells.filter(cell => {
    (some(ahead), some(behind)) = (to_cup[cell.index()], to_tee[cell.index()]) else return false
    to_cup[green.tee.index()] == ahead + behind
  })
}

expect direct_way(green.from_plan("O.T.. ..... ..... ..... ..... ..... .....")) == all_cells[..3]

// A drum stands in one cell. Anything else covers two or four.
fn any_patch(tile: Tile, edit rng: Rng) -> List<Cell> {
  start = all_cells[rng.below(all_cells.size)]
  if tile == :drum { return [start] }
  match rng.below(3) {
    0 => [start, start.moved(1, 0)]
    1 => [start, start.moved(0, 1)]
    else => [start, start.moved(1, 0), start.moved(0, 1), start.moved(1, 1)]
  }
}
