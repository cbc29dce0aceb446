expect Stroke.along(Vector { x: 0.0, y: -0.5 }) == Stroke { angle: 0, strength: 50 }
expect Stroke.along(Vector { x: 3.0, y: 0.0 }) == Stroke { angle: 90, strength: 100 }
expect Stroke.along(Vector { x: -0.001, y: 0.001 }) == Stroke { angle: -135, strength: 1 }

test "a stroke's own arrow gives that stroke" (stroke: Stroke) {
  expect Stroke.along(stroke.heading() * (F64(stroke.strength) / 100.0)) == stroke
}

test "an adjustment wraps the angle and limits the strength" {
  stroke = Stroke { angle: 178, strength: 98 }
  expect stroke.adjusted(turn: 5, harder: 5) == Stroke { angle: -177, strength: 100 }
  expect stroke.adjusted(turn: -358, harder: -99) == Stroke { angle: 180, strength: 1 }
}
