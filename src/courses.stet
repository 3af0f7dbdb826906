// The way that a line takes from one box to another, and the paper that its ink may cover.
import ./geometry { Direction, Point, Rect, between, fingertip, opposite }
import ./marks { Mark, arrow_length }

// No texture reaches further than this from the middle of its line.
pub const line_reach = 20

// An arrow stops short of its box, so that its point can be felt.
pub const arrow_gap = 25

// A straight part of a line, along a row or a column.
pub data Leg { from: Point, to: Point } where (from.x == to.x) != (from.y == to.y)

pub fn Leg.heading(self) -> Direction { @from.direction_to(@to) }

// The paper that the leg's texture may cover.
pub fn Leg.strip(self) -> Rect { between(@from, @to).grown(line_reach) }

fn Leg.turns_into(self, next: Leg) -> Bool {
  @to == next.from and (@from.x == @to.x) != (next.from.x == next.to.x)
}

// The last leg ends at the tip of the arrowhead.
pub data Course { legs: List<Leg> } where legs.size > 0

pub fn Course.last_leg(self) -> Leg { @legs[@legs.size - 1] }

pub fn Course.arrowhead(self) -> Mark { :arrowhead(@last_leg().to, @last_leg().heading()) }

pub fn Course.covers(self, area: Rect) -> Bool {
  @arrowhead().bounds().covers(area) or @legs.any(leg => leg.strip().covers(area))
}

pub fn Course.is_within(self, area: Rect) -> Bool {
  area.covers(@arrowhead().bounds()) and @legs.all(leg => area.covers(leg.strip()))
}

pub fn Course.is_clear_of(self, area: Rect, gap: Int) -> Bool {
  @arrowhead().bounds().is_apart_from(area, gap)
    and @legs.all(leg => leg.strip().is_apart_from(area, gap))
}

// Returns true if a finger can't lose its way. The line is in one piece, and only comes within a
// fingertip of itself at a corner.
pub fn Course.is_simple(self) -> Bool {
  last = @last_leg()
  last.from.distance_to(last.to) > arrow_length and every i in 0..@legs.size - 1 {
    @legs[i].turns_into(@legs[i + 1])
      and @legs[i].strip().is_apart_from(@arrowhead().bounds(), fingertip)
      and every j in i + 2..@legs.size {
        @legs[i].strip().is_apart_from(@legs[j].strip(), fingertip)
      }
  }
}

// Returns true if the line goes straight out from a side of the box, and then keeps away from it.
pub fn Course.leaves(self, outline: Rect) -> Bool {
  outline.faces(@legs[0].from, @legs[0].heading(), 0)
    and @arrowhead().bounds().is_apart_from(outline, fingertip)
    and @legs[1..].all(leg => leg.strip().is_apart_from(outline, fingertip))
}

// Returns true if the line keeps away from the box until it points straight at one of its sides.
pub fn Course.reaches(self, outline: Rect) -> Bool {
  outline.faces(@last_leg().to, opposite(@last_leg().heading()), arrow_gap)
    and @legs[..@legs.size - 1].all(leg => leg.strip().is_apart_from(outline, fingertip))
}
