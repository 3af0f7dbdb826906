import ./samples { course_through }

const box = Rect { left: 0, top: 0, right: 400, bottom: 200 }

fn is_simple(points: [(Int, Int)]) -> Bool { course_through(points).is_simple() }

fn leaves(points: [(Int, Int)]) -> Bool { course_through(points).leaves(box) }

fn reaches(points: [(Int, Int)]) -> Bool { course_through(points).reaches(box) }

test "a line can't cross itself, double back or break" {
  expect not is_simple([(0, 0), (900, 0), (900, 400), (500, 400), (500, -400)])
  expect not is_simple([(0, 0), (900, 0), (-900, 0)])
  broken = course_through([(0, 0), (900, 0)]).legs + course_through([(900, 1), (900, 900)]).legs
  expect not Course { legs: broken }.is_simple()
}

test "a line keeps 10 mm from itself, and so does its arrowhead" {
  expect is_simple([(0, 0), (900, 0), (900, 140), (-900, 140)])
  expect not is_simple([(0, 0), (900, 0), (900, 139), (-900, 139)])
  expect is_simple([(0, 0), (900, 0), (900, 160), (0, 160)])
  expect not is_simple([(0, 0), (900, 0), (900, 159), (0, 159)])
}

test "a line is more than an arrowhead" {
  expect is_simple([(0, 0), (91, 0)]) and not is_simple([(0, 0), (90, 0)])
}

test "a line starts on its first box, and doesn't run along it or through it" {
  expect leaves([(400, 100), (900, 100)])
  expect not leaves([(each(399, 401), 100), (900, 100)])
  expect not leaves([(400, 201), (900, 201)])
  expect not leaves([(0, 0), (900, 0)])
  expect not leaves([(0, 100), (900, 100)])
}

test "a line doesn't come back to its first box" {
  expect leaves([(400, 100), (900, 100), (900, 320), (-900, 320)])
  expect not leaves([(400, 100), (900, 100), (900, 319), (-900, 319)])
  expect not leaves([(400, 100), (900, 100), (900, 320), (100, 320)])
}

test "an arrow points at its second box from 2.5 mm away" {
  expect reaches([(900, 100), (425, 100)]) and reaches([(200, -900), (200, -25)])
  expect reaches([(-900, 100), (-25, 100)]) and reaches([(200, 900), (200, 225)])
  expect not reaches([(900, 100), (each(426, 424, -25), 100)])
  expect not reaches([(425, 900), (425, 100)])
  expect not reaches([(401, 900), (401, 225)])
}

test "a line doesn't pass its second box on the way" {
  expect reaches([(-900, 320), (900, 320), (900, 100), (425, 100)])
  expect not reaches([(-900, 319), (900, 319), (900, 100), (425, 100)])
}
