import ./geometry { Direction }

type Length = Int where 100 <= it <= 4000

const start = Point { x: 0, y: 0 }

test "a texture inks both ends, and keeps within the room that routes leave for it" (
  revision: Revision,
  heading: Direction,
  length: Length,
) {
  end = start.moved(heading, length)
  inked = run(revision, start, end).map(mark => mark.bounds())
  expect inked[0].has(start) and inked[inked.size - 1].has(end)
  expect inked.all(bounds => between(start, end).grown(line_reach).covers(bounds))
}

test "dashes and beads have at least 2 mm of paper between them" (length: Length) {
  inked =
    run(each(:changed, :removed), start, start.moved(:east, length)).map(mark => mark.bounds())
  for index in 1..inked.size { expect inked[index].is_apart_from(inked[index - 1], 20) }
}

test "no two revisions have the same texture" (a: Revision, b: Revision, length: Length) {
  end = start.moved(:east, length)
  expect (run(a, start, end) == run(b, start, end)) == (a == b)
}
