// A link names a set by its number, and a saved round is only its strokes. So a change that fails
// one of these has spoiled links and rounds that people already have. Mend it, and not the answers.
import codec
import random
import sha256 { sha256 }
import ./builder { build, draft }
import ../rules/green { Green, Tile, all_cells }
import ../rules/rolling
import ../rules/stroke { Stroke }
import ../rules/tour { SetNumber }

fn digest(parts: [Text]) -> Text { codec.hex(sha256(parts.join("\n"))[..4]) }

// The tiles are spelled here, so that renaming one doesn't change a digest.
fn mark(tile: Tile) -> Text {
  match tile {
    :grass => "."
    :sand => "s"
    :ice => "i"
    :water => "w"
    :wall => "#"
    :drum => "d"
    :slope(way) => "slope({way.across} {way.down})"
    :bank(corner) => "bank({corner.across} {corner.down})"
  }
}

fn layout(course: Green) -> Text {
  "{course.tiles.map(mark).join("")} {course.tee.index()} {course.cup.index()}"
}

// How a fan of strokes ends, from the middle of each cell that a ball could stand in.
fn rolls(course: Green) -> Text {
  var endings = ""
  for cell in all_cells {
    if course.tile(cell) is :wall | :water | :drum | :bank(_) { continue }
    for turn, strength in [4, 15, 33, 58, 81, 100] {
      stroke = Stroke { angle: -179, strength }.adjusted(turn: 60 * turn + 37 * cell.index())
      endings.add(match rolling.ending(course, cell.center(), stroke) {
        :rests(spot) => "{spot.x},{spot.y} "
        :drops => "drops "
        :splashes => "splashes "
      })
    }
  }

  endings
}

fn fingerprint(number: SetNumber) -> Text {
  set = build(number) else panic("nothing was built")
  (greens, endings) = (digest(set.greens.map(layout)), digest(set.greens.map(rolls)))
  route = digest(set.route.map(stroke => "{stroke.angle} {stroke.strength}"))
  "greens {greens}, rolls {endings}, route {route}, par {set.par()}"
}

// The tour. Sets 6 and 7 come after a draft that's thrown away.
test fingerprint {
  1 => "greens 8b91e25f, rolls 2ec51d88, route 95efd7f1, par 6"
  2 => "greens a5653580, rolls 5316b958, route bb7c7796, par 7"
  3 => "greens 7b385534, rolls 1bcad441, route 09fc603b, par 7"
  4 => "greens 499ea2d4, rolls a96fff92, route 3d0bc90c, par 12"
  5 => "greens 896ede6f, rolls 5f4cced3, route 67aeabdc, par 10"
  6 => "greens b36e1dde, rolls e6e4ef1a, route ab690539, par 12"
  7 => "greens 76d0aa5d, rolls 5b4c20be, route 345ae5f2, par 12"
  8 => "greens a28d6c25, rolls f4ca400b, route cbbf35bf, par 12"
  9 => "greens e2d9ee2d, rolls a38f6ea5, route 1b3d07f8, par 12"
}

// Daily sets, of which the second comes after a draft that's thrown away.
test fingerprint {
  20270108 => "greens 74e21a56, rolls 18a2fa19, route 691e5bb8, par 10"
  20270111 => "greens 45d5b0b7, rolls 66b281db, route 801872ea, par 9"
  20280229 => "greens 439cd451, rolls bcabb249, route 4cde629b, par 13"
}

// Random sets, which run from 1000 to 999999, and others that a link can name.
test fingerprint {
  10       => "greens a763c945, rolls cbda9583, route 330c1af8, par 12"
  1000     => "greens 9289cbbf, rolls d8797330, route 97a2ffdf, par 10"
  1001     => "greens 3f27ab86, rolls 4f2e7f23, route eebf3b54, par 10"
  482913   => "greens 40b2f990, rolls 65f56f7c, route 12eb57c2, par 13"
  999999   => "greens 4f114755, rolls 36cdbc55, route 4d2cbc5b, par 9"
  99999999 => "greens c1679c2d, rolls 9fabc5f3, route 70d92752, par 10"
}

// A draft costs far less than the search for its route, so many more of these can be pinned.
fn hundred_first_drafts(from: SetNumber) -> Text {
  digest(List.filled_by(100, i => {
    var rng = random.new(from + i)
    draft(from + i, edit rng).map(layout).join("\n")
  }))
}

test hundred_first_drafts {
  1        => "5b06a66b"
  500000   => "5d7d20b5"
  20270101 => "5c534e98"
}
