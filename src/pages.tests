import ./geometry { Point }
import ./marks { Writing }
import ./samples { course_through }

// A line 1 mm thick, whose middle is at `y`.
fn rule(y: Int) -> Mark { :stroke(Point { x: 500, y }, Point { x: 900, y }, 5) }

fn word(y: Int, x: Int = 500) -> Mark {
  :writing(Writing { corner: Point { x, y }, cells: [1], print: "a" })
}

fn figure(role: Role, take marks: List<Mark>) -> Figure { Figure { role, description: "", marks } }

// A line from party 0 to party 1, which is 1 mm thick.
fn line(corners: [(Int, Int)], label: Mark? = none) -> Figure {
  course = course_through(corners)
  var marks = course.legs.map(leg => Mark.stroke(leg.from, leg.to, 5))
  if label is some(mark) { marks.push(mark) }
  figure(:line(0, 1, course), marks)
}

// A box whose top side is `rule(500)`.
fn box(party: Size, key: Mark = word(600)) -> Figure {
  figure(:party(party, Rect { left: 495, top: 495, right: 905, bottom: 700 }), [rule(500), key])
}

fn passes(a: Figure, b: Figure) -> Bool {
  expect is_readable(:a4, [a, b]) == is_readable(:a4, [b, a])
  is_readable(:a4, [a, b])
}

test "separate things need 10 mm between their edges" {
  other = each(line([(500, 500), (900, 500)]), box(2), figure(:text, [rule(500)]))
  expect passes(line([(500, 390), (900, 390)]), other)
  expect not passes(line([(500, 391), (900, 391)]), other)
}

test "lines can't cross" {
  expect not passes(line([(500, 500), (900, 500)]), line([(700, 200), (700, 900)]))
}

test "a line can't cross itself" {
  hook = [(300, 500), (900, 500), (900, 900), (600, 900)]
  expect is_readable(:a4, [line(hook)])
  expect not is_readable(:a4, [line(hook[..] + [(600, 200)])])
}

test "a line may touch its own boxes, but not their keys" {
  leaving = line([(520, 495), (520, 200)])
  expect passes(leaving, box(0, word(535)))
  expect passes(line([(520, 200), (520, 470)]), box(1))
  expect passes(leaving, Figure { ..box(0), marks: [word(530)] })
  expect not passes(leaving, Figure { ..box(0), marks: [word(529)] })
}

test "a line has to start at the party that owes, and point at the party that is owed" {
  expect not passes(line([(520, 495), (520, 200)]), box(each(1, 2)))
  expect not passes(line([(520, 200), (520, 470)]), box(each(0, 2)))
}

test "a line can't run along its own box, or through it" {
  own = box(each(0, 1))
  y = each(500, 450, 391)
  expect not passes(line([(300, y), (1200, y)]), own)
  expect not passes(line([(800, 700), (800, 200)]), own)
  expect not passes(line([(800, 495), (800, 400), (1200, 400)]), own)
}

test "a line's number keeps 10 mm from its own boxes" {
  expect passes(line([(520, 495), (520, 200)], word(330, 600)), box(0))
  expect not passes(line([(520, 495), (520, 200)], word(331, 600)), box(0))
}

test "ink can't stray from a line's course, or a box's outline" {
  thing = each(line([(500, 500), (900, 500)]), box(0))
  expect is_readable(:a4, [thing])
  expect not is_readable(:a4, [Figure { ..thing, marks: [rule(484)] }])
}

test "braille needs 3 mm even from its own figure" {
  expect is_readable(:a4, [figure(:text, [rule(500), word(535), word(630)])])
  expect not is_readable(:a4, [figure(:text, [rule(500), word(534)])])
  expect not is_readable(:a4, [figure(:text, [word(535), word(629)])])
}

test "nothing enters the margin" {
  expect is_readable(:a4, [figure(:text, [rule(each(130, 2840))])])
  expect not is_readable(:a4, [figure(:text, [rule(each(129, 2841))])])
}
