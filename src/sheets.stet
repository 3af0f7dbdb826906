// The boxes and lines of one sheet. The layout's search only proposes them. A sheet measures each
// one, and turns away any that would crowd it, so a slip in the search can't reach a page.
import ./deals { Deal }
import ./geometry { Rect, fingertip }
import ./grids { Seat }
import ./pages { Paper, braille_clearance }
import ./routes { Route }
import ./seating { Seating }

// `obligation` and the two parties are positions in the deal.
pub data Line { obligation: Size, from: Size, to: Size, route: Route }

pub spec fn Line.has_parties_from(self, deal: Deal) -> Bool {
  deal.obligations.get(@obligation) is some(owed) and @from == owed.from and @to == owed.to
}

pub fn Line.is_sound(self) -> Bool {
  @route.course.is_simple() and @route.course.is_clear_of(@route.label, braille_clearance)
}

pub fn Line.is_within(self, area: Rect) -> Bool {
  @route.course.is_within(area) and area.covers(@route.label)
}

pub fn Line.is_clear_of(self, area: Rect) -> Bool {
  @route.course.is_clear_of(area, fingertip) and @route.label.is_apart_from(area, fingertip)
}

pub fn Line.is_apart_from(self, other: Line) -> Bool {
  Route { course, label, .. } = other.route
  @is_clear_of(label)
    and @is_clear_of(course.arrowhead().bounds())
    and course.legs.all(leg => @is_clear_of(leg.strip()))
}

// Returns true if the line starts at a party's box, ends at it or keeps clear of it, as it should.
pub fn Line.respects(self, party: Size, outline: Rect) -> Bool {
  Route { course, label, .. } = @route
  if not label.is_apart_from(outline, fingertip) { return false }
  if party == @from { return course.leaves(outline) }
  if party == @to { return course.reaches(outline) }
  course.is_clear_of(outline, fingertip)
}

pub type Sheet {
  pub readonly paper: Paper,
  pub readonly boxes: Seating = Seating(),
  pub readonly lines: List<Line> = [],
}
  claim every _, seat in @boxes { @paper.body().covers(seat.outline()) }
  claim every party, seat in @boxes {
    every other, other_seat in @boxes {
      party == other or seat.outline().is_apart_from(other_seat.outline(), fingertip)
    }
  }
  claim every line in @lines {
    line.is_sound()
      and line.is_within(@paper.body())
      and @boxes.has(line.from)
      and @boxes.has(line.to)
  }
  claim every line in @lines {
    every party, seat in @boxes { line.respects(party, seat.outline()) }
  }
  claim every i in 0..@lines.size {
    every j in 0..i { @lines[i].is_apart_from(@lines[j]) }
  }

pub fn Sheet.new(paper: Paper) -> Sheet { Sheet { paper } }

pub spec fn Sheet.has_line(self, obligation: Int) -> Bool {
  any line in @lines { line.obligation == obligation }
}

// Returns false if the party already has a box, or there's no room for one at the seat.
pub fn Sheet.add_box(edit self, party: Size, seat: Seat) -> Bool {
  claim every other: Size {
    @boxes.has(other) == (old @boxes.has(other) or (result and other == party))
  }

  outline = seat.outline()
  has_room = @paper.body().covers(outline)
    and @boxes.all((_, taken) => taken.outline().is_apart_from(outline, fingertip))
    and @lines.all(line => line.respects(party, outline))
  if @boxes.has(party) or not has_room { return false }
  @boxes[party] = seat
  true
}

// Returns false if the line doesn't join its parties' boxes, or there's no room for it.
pub fn Sheet.add_line(edit self, take line: Line) -> Bool {
  claim @lines == if result { old @lines + [old line] } else { old @lines }

  has_room = line.is_sound()
    and line.is_within(@paper.body())
    and @boxes.all((party, seat) => line.respects(party, seat.outline()))
    and @lines.all(other => line.is_apart_from(other))
  if not (@boxes.has(line.from) and @boxes.has(line.to) and has_room) { return false }
  @lines.push(line)
  true
}
