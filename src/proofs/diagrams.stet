// Why a sheet's figures pass the page's check. The sheet has kept outlines, courses and labels
// apart, and each mark lies within one of those.
part of diagrams

spec fn keeps_to_outline(figure: Figure, party: Size, outline: Rect) -> Bool {
  figure.role == :party(party, outline)
    and spares_braille(figure.marks)
    and every mark in figure.marks { outline.covers(mark.bounds()) and is_inset(mark, outline) }
}

// A key is far enough inside its box to be clear of a line that starts on the outline.
spec fn is_inset(mark: Mark, outline: Rect) -> Bool {
  inset = line_reach + braille_clearance
  Rect { left, top, right, bottom } = mark.bounds()
  not mark.is_braille()
    or (outline.left + inset <= left
      and right + inset <= outline.right
      and outline.top + inset <= top
      and bottom + inset <= outline.bottom)
}

spec fn is_on_route(mark: Mark, line: Line) -> Bool {
  if mark.is_braille() {
    line.route.label.covers(mark.bounds())
  } else {
    line.route.course.covers(mark.bounds())
  }
}

spec fn keeps_to_route(figure: Figure, line: Line) -> Bool {
  figure.role == :line(line.from, line.to, line.route.course)
    and spares_braille(figure.marks)
    and every mark in figure.marks { is_on_route(mark, line) }
}

proof fn lines_leave_room(a: Figure, line: Line, b: Figure, other: Line) {
  require keeps_to_route(a, line), keeps_to_route(b, other), line.is_apart_from(other)
  claim leave_room(a, b)
}

proof fn line_and_box_leave_room(a: Figure, line: Line, b: Figure, party: Size, outline: Rect) {
  require keeps_to_route(a, line),
    keeps_to_outline(b, party, outline),
    line.respects(party, outline)
  claim leave_room(a, b)
}

proof fn sheet_is_readable(sheet: Sheet, drawn: [Figure]) {
  spec boxes = sheet.boxes.entry_list()

  require drawn.size == boxes.size + sheet.lines.size
  require every i in 0..boxes.size {
    keeps_to_outline(drawn[i], boxes[i].key, boxes[i].value.outline())
  }

  require every i in boxes.size..drawn.size {
    keeps_to_route(drawn[i], sheet.lines[i - boxes.size])
  }

  claim is_readable_body(sheet.paper, drawn)

  prove every i in 0..drawn.size {
    every j in 0..i { leave_room(drawn[i], drawn[j]) }
  } by {
    if j < boxes.size <= i {
      line_and_box_leave_room(
        drawn[i],
        sheet.lines[i - boxes.size],
        drawn[j],
        boxes[j].key,
        boxes[j].value.outline(),
      )
    } else if boxes.size <= j {
      lines_leave_room(drawn[i], sheet.lines[i - boxes.size], drawn[j], sheet.lines[j - boxes.size])
    }
  }
}
