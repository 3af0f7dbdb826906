import ./geometry { Point }
import ./marks { Writing }

// A line 1 mm thick, whose middle is at `y`.
fn rule(y: Int) -> Mark { :stroke(Point { x: 500, y }, Point { x: 900, y }, 5) }

fn word(y: Int) -> Mark {
  :writing(Writing { corner: Point { x: 500, y }, cells: [1], print: "a" })
}

fn figure(role: Role, take marks: List<Mark>) -> Figure { Figure { role, description: "", marks } }

fn passes(a: Figure, b: Figure) -> Bool {
  expect is_readable(:a4, [a, b]) == is_readable(:a4, [b, a])
  is_readable(:a4, [a, b])
}

test "separate things need 10 mm between their edges" {
  line = figure(:line(0, 1), [rule(500)])
  role: Role = each(:line(0, 1), :party(2), :text)
  expect passes(line, figure(role, [rule(610)]))
  expect not passes(line, figure(role, [rule(609)]))
}

test "lines can't cross" {
  upright = Mark.stroke(Point { x: 700, y: 200 }, Point { x: 700, y: 900 }, 5)
  expect not passes(figure(:line(0, 1), [rule(500)]), figure(:line(2, 3), [upright]))
}

test "a line may touch its own boxes, but not their keys" {
  line = figure(:line(0, 1), [rule(500)])
  party = each(0, 1)
  expect passes(line, figure(:party(party), [rule(500), word(535)]))
  expect not passes(line, figure(:party(party), [word(534)]))
}

test "braille needs 3 mm even from its own figure" {
  expect is_readable(:a4, [figure(:text, [rule(500), word(535), word(630)])])
  expect not is_readable(:a4, [figure(:text, [rule(500), word(534)])])
  expect not is_readable(:a4, [figure(:text, [word(535), word(629)])])
}

test "nothing enters the margin" {
  expect is_readable(:a4, [figure(:text, [rule(each(130, 2840))])])
  expect not is_readable(:a4, [figure(:text, [rule(each(129, 2841))])])
}
