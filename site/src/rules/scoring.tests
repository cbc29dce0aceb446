import ./round { replay }
import ./samples { ladders, nudge }

test "a wait runs from the stroke of arrival to the latest stroke" {
  midway = replay(ladders, [nudge; 2])
  expect lines(midway).map(entry => entry.waited) == [0, 1, 0, 0, 0]
  expect arrivals(midway) == [:marge, :dex, :juno]

  finished = replay(ladders, [nudge; 4])
  expect lines(finished).map(entry => entry.waited) == [2, 3, 0, 2, 1]
  expect total_wait(finished) == 8
}
