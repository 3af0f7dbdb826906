// A page that's fit to be read by touch. Only `Page.new` can make one, and only a Page is printed.
import ./geometry { Rect }
import ./marks { Mark, braille_height }

// The clear paper between separate things, and around braille.
pub const fingertip = 100
pub const braille_clearance = 30

const margin = 125

pub table Paper | width: Int | height: Int {
  braille       | 2921       | 2794
  letter        | 2159       | 2794
  tabloid       | 2794       | 4318
  a4            | 2100       | 2970
  a3            | 2970       | 4200
}

pub fn Paper.printable(self) -> Rect {
  Rect { left: margin, top: margin, right: @width - margin, bottom: @height - margin }
}

// What's left below a page's heading.
pub fn Paper.body(self) -> Rect {
  Rect { ..@printable(), top: margin + braille_height + fingertip }
}

// Parties are named by their positions in the deal.
pub type Role = party(Size) | line(from: Size, to: Size) | text

// One thing that a finger explores, such as a box with its key, or a line with its number.
pub data Figure { role: Role, description: Text, marks: List<Mark> }

// Only a line and a box at one of its ends may come close.
fn are_joined(a: Role, b: Role) -> Bool {
  match (a, b) {
    (:line(from, to), :party(party)) | (:party(party), :line(from, to)) => {
      party == from or party == to
    }
    else => false
  }
}

// A mark's bounds, with what decides how much room it needs.
data Footprint { figure: Size, role: Role, is_braille: Bool, bounds: Rect }

fn footprints(figures: [Figure]) -> List<Footprint> {
  var found = List<Footprint>()
  for index, figure in figures {
    for mark in figure.marks {
      is_braille = mark is :writing(_)
      found.push(Footprint { figure: index, role: figure.role, is_braille, bounds: mark.bounds() })
    }
  }

  found
}

fn leave_room(a: Footprint, b: Footprint) -> Bool {
  if a.figure != b.figure and not are_joined(a.role, b.role) {
    a.bounds.is_apart_from(b.bounds, fingertip)
  } else if a.is_braille or b.is_braille {
    a.bounds.is_apart_from(b.bounds, braille_clearance)
  } else {
    true
  }
}

pub fn is_readable(paper: Paper, figures: [Figure]) -> Bool {
  prints = footprints(figures)
  for index, print in prints {
    if not paper.printable().covers(print.bounds) { return false }
    if not prints[..index].all(earlier => leave_room(print, earlier)) { return false }
  }

  true
}

pub type Page {
  pub readonly paper: Paper,
  pub readonly title: Text,
  pub readonly figures: List<Figure>,
}
  claim is_readable(@paper, @figures)

pub fn Page.new(paper: Paper, take title: Text, take figures: List<Figure>) -> Page {
  if not is_readable(paper, figures) { panic("a page was laid out with too little clearance") }
  Page { paper, title, figures }
}
