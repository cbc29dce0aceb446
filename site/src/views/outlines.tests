import ../rules/green { from_plan }

test "the floor leaves out walls, and the corner behind a bank" {
  var course = from_plan("OT.## ##### ##### ##### ##### ##### #####")
  course.lay(Cell { column: 2, row: 0 }, :bank(:north_east))
  expect floor(course)
    == "M0 0L100 0L100 100L0 100ZM100 0L200 0L200 100L100 100ZM200 0L300 100L200 100Z"
}

test "a patch joins the cells of its own tile, and no others" {
  course = from_plan("OT... .ssw. ..... ..... ..... ..... .....")
  expect patches(course, :sand) == "M118 118h64v64H118ZM118 118h164v64H118ZM218 118h64v64H218Z"
  expect patches(course, :ice) == ""
}
