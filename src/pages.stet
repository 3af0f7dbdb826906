// A page that's fit to be read by touch. Only `Page.new` can make one, and only a Page is printed.
import ./courses { Course }
import ./geometry { Rect, fingertip }
import ./marks { Mark, braille_height }

// The clear paper around braille.
pub const braille_clearance = 30

const margin = 125

pub table Paper | width: Int | height: Int {
  braille       | 2921       | 2794
  letter        | 2159       | 2794
  tabloid       | 2794       | 4318
  a4            | 2100       | 2970
  a3            | 2970       | 4200
}

pub fn Paper.printable(self) -> Rect {
  Rect { left: margin, top: margin, right: @width - margin, bottom: @height - margin }
}

// What's left below a page's heading.
pub fn Paper.body(self) -> Rect {
  Rect { ..@printable(), top: margin + braille_height + fingertip }
}

// Parties are named by their positions in the deal.
pub type Role = party(Size, outline: Rect) | line(from: Size, to: Size, Course) | text

// One thing that a finger explores, such as a box with its key, or a line with its number.
pub data Figure { role: Role, description: Text, marks: List<Mark> }

// A box's ink is within its outline, and a line's follows its course.
fn Role.allows(self, mark: Mark) -> Bool {
  match self {
    :party(_, outline) => outline.covers(mark.bounds())
    :line(_, _, course) => mark.is_braille() or course.covers(mark.bounds())
    :text => true
  }
}

pub fn leave_braille_room(a: Mark, b: Mark) -> Bool {
  not (a.is_braille() or b.is_braille()) or a.bounds().is_apart_from(b.bounds(), braille_clearance)
}

pub spec fn spares_braille(shapes: [Mark]) -> Bool {
  every i in 0..shapes.size {
    every j in 0..i { leave_braille_room(shapes[i], shapes[j]) }
  }
}

pub fn Figure.is_sound(self, paper: Paper) -> Bool {
  if @role is :line(_, _, course) and not course.is_simple() { return false }
  @marks.all(mark => paper.printable().covers(mark.bounds()) and @role.allows(mark))
    and every i in 0..@marks.size {
      every j in 0..i { leave_braille_room(@marks[i], @marks[j]) }
    }
}

pub spec fn Figure.is_within(self, area: Rect) -> Bool {
  every mark in @marks { area.covers(mark.bounds()) }
}

pub fn Figure.is_clear_of(self, area: Rect) -> Bool {
  @marks.all(mark => mark.bounds().is_apart_from(area, fingertip))
}

// Only a line and a box at one of its ends may come close, and only where the line starts or ends.
fn are_joined(line: Figure, box: Figure) -> Bool {
  :line(from, to, course) = line.role else return false
  :party(party, outline) = box.role else return false
  ((party == from and course.leaves(outline)) or (party == to and course.reaches(outline)))
    and line.marks.all(mark => not mark.is_braille() or box.is_clear_of(mark.bounds()))
    and line.marks.all(mark => box.marks.all(other => leave_braille_room(mark, other)))
}

pub fn leave_room(a: Figure, b: Figure) -> Bool {
  a.marks.all(mark => b.is_clear_of(mark.bounds())) or are_joined(a, b) or are_joined(b, a)
}

pub fn is_readable(paper: Paper, figures: [Figure]) -> Bool {
  figures.all(figure => figure.is_sound(paper)) and every i in 0..figures.size {
    every j in 0..i { leave_room(figures[i], figures[j]) }
  }
}

// The figures would pass the check, and leave room for a heading.
pub spec fn is_readable_body(paper: Paper, figures: [Figure]) -> Bool {
  every i in 0..figures.size {
    figures[i].is_sound(paper)
      and figures[i].is_within(paper.body())
      and every j in 0..i { leave_room(figures[i], figures[j]) }
  }
}

pub type Page {
  pub readonly paper: Paper,
  pub readonly title: Text,
  pub readonly figures: List<Figure>,
}
  claim is_readable(@paper, @figures)

pub fn Page.new(paper: Paper, take title: Text, take figures: List<Figure>) -> Page {
  proved require is_readable(paper, figures)

  // No deal can trip this. It's for tests and builds, which run before the proofs do.
  if not is_readable(paper, figures) { panic("a page was laid out with too little clearance") }
  Page { paper, title, figures }
}
