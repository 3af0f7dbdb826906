// Why a sheet's figures pass the page's check. The sheet has kept outlines, courses and labels
// apart, and each mark lies within one of those.
part of diagrams

spec fn keeps_to_outline(figure: Figure, party: Size, outline: Rect) -> Bool {
  figure.role == :party(party, outline)
    and spares_braille(figure.marks)
    and every mark in figure.marks { outline.covers(mark.bounds()) and is_inset(mark, outline) }
}

// A key is far enough inside its box to be clear of a line that starts on the outline.
spec fn is_inset(mark: Mark, outline: Rect) -> Bool {
  inset = line_reach + braille_clearance
  Rect { left, top, right, bottom } = mark.bounds()
  not mark.is_braille()
    or (outline.left + inset <= left
      and right + inset <= outline.right
      and outline.top + inset <= top
      and bottom + inset <= outline.bottom)
}

spec fn is_on_route(mark: Mark, line: Line) -> Bool {
  if mark.is_braille() {
    line.route.label.covers(mark.bounds())
  } else {
    line.route.course.covers(mark.bounds())
  }
}

spec fn keeps_to_route(figure: Figure, line: Line) -> Bool {
  figure.role == :line(line.from, line.to, line.route.course)
    and spares_braille(figure.marks)
    and every mark in figure.marks { is_on_route(mark, line) }
}

proof fn box_is_sound(paper: Paper, figure: Figure, party: Size, outline: Rect) {
  require keeps_to_outline(figure, party, outline), paper.body().covers(outline)
  claim figure.is_sound(paper) and figure.is_within(paper.body())
}

proof fn line_is_sound(paper: Paper, figure: Figure, line: Line) {
  require keeps_to_route(figure, line), line.is_sound(), line.is_within(paper.body())
  claim figure.is_sound(paper) and figure.is_within(paper.body())

  prove figure.is_within(paper.body())
}

proof fn boxes_leave_room(
  a: Figure,
  party: Size,
  outline: Rect,
  b: Figure,
  other: Size,
  other_outline: Rect,
) {
  require keeps_to_outline(a, party, outline), keeps_to_outline(b, other, other_outline)
  require outline.is_apart_from(other_outline, fingertip)
  claim leave_room(a, b)
}

proof fn mark_is_clear(mark: Mark, line: Line, area: Rect) {
  require is_on_route(mark, line), line.is_clear_of(area)
  claim area.is_apart_from(mark.bounds(), fingertip)
}

proof fn marks_are_apart(a: Mark, line: Line, b: Mark, other: Line) {
  require is_on_route(a, line), is_on_route(b, other), line.is_apart_from(other)
  claim b.bounds().is_apart_from(a.bounds(), fingertip)

  Route { course, label, .. } = other.route
  mark_is_clear(a, line, label)
  mark_is_clear(a, line, course.arrowhead().bounds())
  prove every leg in course.legs { leg.strip().is_apart_from(a.bounds(), fingertip) } by {
    mark_is_clear(a, line, leg.strip())
  }
}

proof fn lines_leave_room(a: Figure, line: Line, b: Figure, other: Line) {
  require keeps_to_route(a, line), keeps_to_route(b, other), line.is_apart_from(other)
  claim leave_room(a, b)

  prove every mark in a.marks { b.is_clear_of(mark.bounds()) } by {
    prove every each in b.marks { each.bounds().is_apart_from(mark.bounds(), fingertip) } by {
      marks_are_apart(mark, line, each, other)
    }
  }
}

proof fn line_spares_key(mark: Mark, course: Course, key: Mark, outline: Rect) {
  require course.covers(mark.bounds()), key.is_braille(), is_inset(key, outline)
  require course.leaves(outline) or course.reaches(outline)
  claim mark.bounds().is_apart_from(key.bounds(), braille_clearance)

  prove course.arrowhead().bounds().is_apart_from(key.bounds(), braille_clearance)
  prove every leg in course.legs { leg.strip().is_apart_from(key.bounds(), braille_clearance) }
}

proof fn line_and_box_leave_room(a: Figure, line: Line, b: Figure, party: Size, outline: Rect) {
  require keeps_to_route(a, line),
    keeps_to_outline(b, party, outline),
    line.respects(party, outline)
  claim leave_room(a, b)

  if party == line.from or party == line.to {
    prove every mark in a.marks { b.marks.all(key => leave_braille_room(mark, key)) } by {
      prove every key in b.marks { leave_braille_room(mark, key) } by {
        if key.is_braille() and not mark.is_braille() {
          line_spares_key(mark, line.route.course, key, outline)
        }
      }
    }
  } else {
    prove every mark in a.marks { b.is_clear_of(mark.bounds()) } by {
      mark_is_clear(mark, line, outline)
    }
  }
}

proof fn sheet_is_readable(sheet: Sheet, drawn: [Figure]) {
  spec boxes = sheet.boxes.entry_list()

  require drawn.size == boxes.size + sheet.lines.size
  require every i in 0..boxes.size {
    keeps_to_outline(drawn[i], boxes[i].key, boxes[i].value.outline())
  }

  require every i in boxes.size..drawn.size {
    keeps_to_route(drawn[i], sheet.lines[i - boxes.size])
  }

  claim is_readable_body(sheet.paper, drawn)

  prove every i in 0..drawn.size {
    drawn[i].is_sound(sheet.paper) and drawn[i].is_within(sheet.paper.body())
  } by {
    if i < boxes.size {
      box_is_sound(sheet.paper, drawn[i], boxes[i].key, boxes[i].value.outline())
    } else {
      line_is_sound(sheet.paper, drawn[i], sheet.lines[i - boxes.size])
    }
  }

  prove every i in 0..drawn.size {
    every j in 0..i { leave_room(drawn[i], drawn[j]) }
  } by {
    if i < boxes.size {
      boxes_leave_room(
        drawn[i],
        boxes[i].key,
        boxes[i].value.outline(),
        drawn[j],
        boxes[j].key,
        boxes[j].value.outline(),
      )
    } else if j < boxes.size {
      line_and_box_leave_room(
        drawn[i],
        sheet.lines[i - boxes.size],
        drawn[j],
        boxes[j].key,
        boxes[j].value.outline(),
      )
    } else {
      lines_leave_room(drawn[i], sheet.lines[i - boxes.size], drawn[j], sheet.lines[j - boxes.size])
    }
  }
}
