import ./geometry { Point }
import ./grids { Grid }
import ./samples { course_through }

// A box is 440 wide and 260 high.
fn seat_at(left: Int, top: Int) -> Seat { Seat { corner: Point { x: left + 40, y: top + 40 } } }

fn two_boxes() -> Sheet {
  var sheet = Sheet.new(:braille)
  expect sheet.add_box(0, seat_at(200, 1000)) and sheet.add_box(1, seat_at(2000, 1000))
  sheet
}

// A line from party 0 to party 1, whose number is 100 wide and 65 high.
fn line(corners: [(Int, Int)], left: Int, top: Int) -> Line {
  label = Rect { left, top, right: left + 100, bottom: top + 65 }
  Line {
    obligation: 0,
    from: 0,
    to: 1,
    route: Route { nodes: [], course: course_through(corners), label },
  }
}

fn across(y: Int, label_top: Int) -> Line { line([(640, y), (1975, y)], 1200, label_top) }

fn arch(y: Int) -> Line {
  line([(400, 1000), (400, y), (2200, y), (2200, 975)], 1200, y + 50)
}

fn accepts(take sheet: Sheet, proposed: Line) -> Bool { sheet.add_line(proposed) }

test "every seat of every paper can be used at once" {
  var sheet = Sheet.new(each(Paper.all))
  for party, seat in Grid.new(sheet.paper).seats() { expect sheet.add_box(party, seat) }
}

test "a box is turned away from the margin, the heading, another box and a line" {
  var sheet = two_boxes()
  expect sheet.add_line(across(1200, 1000))
  for (left, top) in [(124, 2000), (1000, 289), (200, 1359), (1000, 1319)] {
    expect not sheet.add_box(2, seat_at(left, top))
  }

  expect not sheet.add_box(0, seat_at(125, 2000))
  for index, (left, top) in [(125, 2000), (1000, 290), (200, 1360), (1000, 1320)] {
    expect sheet.add_box(2 + index, seat_at(left, top))
  }
}

test "a line has to join the right boxes, the right way round" {
  expect accepts(two_boxes(), across(1100, 1150))
  (from, to) = each((1, 0), (0, 2), (2, 1))
  expect not accepts(two_boxes(), Line { ..across(1100, 1150), from, to })
  expect not accepts(Sheet.new(:braille), across(1100, 1150))
}

test "a line and its number keep clear of the heading, and of each other" {
  expect accepts(two_boxes(), arch(310)) and not accepts(two_boxes(), arch(309))
  expect not accepts(two_boxes(), across(1100, each(289, 1149)))
  expect not accepts(two_boxes(), line([(640, 1100), (1975, 1100)], 739, 1150))
}

test "a line is turned away from another line's arrowhead or number" {
  var sheet = two_boxes()
  expect sheet.add_line(across(1020, 905))
  expect accepts(sheet, across(1200, 1300)) and not accepts(sheet, across(1199, 1300))
  expect accepts(sheet, arch(690)) and not accepts(sheet, arch(691))
}
