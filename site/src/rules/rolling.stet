// How one ball rolls on one green. Time goes in fixed ticks, so a stroke ends in the same place on
// every screen, whether it's the player's or the builder's. Speeds are in units a tick.
import ./green { Cell, Green, Spot, Tile, cell_at, line_at, spot_near }
import ./stroke { Stroke }
import ./vector { Vector }

pub const ticks_a_second = 120
pub const ball_radius = 17.0
pub const cup_radius = 26.0
pub const drum_radius = 32.0

// This is less than the ball's radius, so that no ball gets its center into a wall in one tick.
const top_speed = 10.0

// A faster ball skips over the cup.
const fastest_drop = 6.5

const slope_pull = 0.06

// The share of its speed into a wall or a drum that a ball comes back with.
const wall_bounce = 0.6
const drum_bounce = 1.0

// A ball is at rest once it has crawled for this many ticks in a row. That lets it turn round on a
// slope, but not be pressed against a wall for ever.
const crawl_speed = 0.15
const ticks_to_settle = 12
const most_ticks = 8 * ticks_a_second

// A ball that ends in the water is put back where it was struck.
pub type Ending = rests(Spot) | drops | splashes

type Motion { position: Vector, velocity: Vector, slow_ticks: Int = 0 }

// The speed that a ball loses in a tick.
table friction(tile: Tile) -> F64 {
  :sand     => 0.3
  :ice      => 0.01
  :slope(_) => 0.025
  else      => 0.045
}

pub fn ending(green: Green, from: Spot, stroke: Stroke) -> Ending {
  roll(green, from, stroke, _ => {})
}

// A whole roll, with the ball's position at the start and after each tick.
pub data Path { points: List<Vector>, ending: Ending }

pub fn path(green: Green, from: Spot, stroke: Stroke) -> Path {
  // The roll that's shown starts at the ball, and ends as the one that's counted does.
  claim result.points.size >= 1 and identical(result.points[0], from.vector())
  claim result.ending == ending(green, from, stroke)

  var points: List<Vector> = [from.vector()]
  end = roll(green, from, stroke, point => points.push(point))
  Path { points, ending: end }
}

fn roll(green: Green, from: Spot, stroke: Stroke, visit: fn(Vector)) -> Ending {
  // It ends in the same way, whatever `visit` does.
  spec fate = ending_within(most_ticks, green, Motion.struck(from, stroke))
  claim result == fate

  cup = green.cup.center().vector()
  var ball = Motion.struck(from, stroke)
  for tick in 0..most_ticks {
    invariant ending_within(most_ticks - tick, green, ball) == fate

    outcome = ball.advance(green, cup)
    visit(ball.position)
    if outcome is some(end) { return end }
  }

  :rests(spot_near(ball.position))
}

spec fn ending_within(ticks: Int, green: Green, ball: Motion) -> Ending {
  if ticks <= 0 { return :rests(spot_near(ball.position)) }
  (next, outcome) = ball.advanced(green)
  outcome else ending_within(ticks - 1, green, next)
}

// This is for `ending_within`, since a spec function can't assume that an editing call returns.
fn Motion.advanced(self, green: Green) -> (Motion, Ending?) {
  var next = self
  outcome = next.advance(green, green.cup.center().vector())
  (next, outcome)
}

fn Motion.struck(from: Spot, stroke: Stroke) -> Motion {
  speed = top_speed * (F64(stroke.strength) / 100.0).sqrt()
  Motion { position: from.vector(), velocity: stroke.heading() * speed }
}

// Moves on by one tick, and returns none if the ball is still rolling.
fn Motion.advance(edit self, green: Green, cup: Vector) -> Ending? {
  before = @position
  @position += @velocity
  @bounce_around(green)

  tile = green.tile(cell_at(@position))
  if tile is :water { return :splashes }
  if @drops_into(cup) { return :drops }
  @slow_ticks = if (@position - before).length() < crawl_speed { @slow_ticks + 1 } else { 0 }
  if @slow_ticks == ticks_to_settle { return :rests(spot_near(@position)) }
  @run_over(tile)
  none
}

fn Motion.drops_into(self, cup: Vector) -> Bool {
  (@position - cup).length() < cup_radius and @velocity.length() <= fastest_drop
}

fn Motion.run_over(edit self, tile: Tile) {
  if tile is :slope(way) {
    @velocity += Vector { x: F64(way.across), y: F64(way.down) } * slope_pull
  }

  speed = @velocity.length()
  if speed > 0.0 {
    @velocity *= (speed - friction(tile)).clamp(0.0, top_speed) / speed
  }
}

// Bounces off whatever is in the cells that the ball overlaps.
fn Motion.bounce_around(edit self, green: Green) {
  own = cell_at(@position)
  across = line_at(@position.x - ball_radius) + line_at(@position.x + ball_radius) - 2 * own.column
  down = line_at(@position.y - ball_radius) + line_at(@position.y + ball_radius) - 2 * own.row
  @bounce_in(green, own)
  if across != 0 { @bounce_in(green, own.moved(across, 0)) }
  if down != 0 { @bounce_in(green, own.moved(0, down)) }

  // The diagonal comes last, or the ball would catch on the joint between two cells of a flat wall.
  if across != 0 and down != 0 { @bounce_in(green, own.moved(across, down)) }
}

fn Motion.bounce_in(edit self, green: Green, cell: Cell) {
  match green.tile(cell) {
    :wall => {
      (low, high) = (cell.corner(-1, -1), cell.corner(1, 1))
      nearest = Vector { x: @position.x.clamp(low.x, high.x), y: @position.y.clamp(low.y, high.y) }
      @bounce_off(nearest, ball_radius, wall_bounce)
    }
    :bank(corner) => {
      (start, end) = cell.bank_face(corner)
      @bounce_off(@position.nearest_between(start, end), ball_radius, wall_bounce)
    }
    :drum => @bounce_off(cell.center().vector(), ball_radius + drum_radius, drum_bounce)
    else => {}
  }
}

// Keeps the ball's center at least `clearance` from a point, and turns it away if it was closer.
fn Motion.bounce_off(edit self, point: Vector, clearance: F64, bounce: F64) {
  distance = (@position - point).length()
  if distance >= clearance or distance == 0.0 { return }
  away = (@position - point) / distance
  @position = point + away * clearance
  @velocity -= away * (min(@velocity.dot(away), 0.0) * (1.0 + bounce))
}
