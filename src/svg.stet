// Writes a page as SVG at its true size. All of its ink is black and meant to be raised, so print
// appears only in titles, which a browser shows on hover and a printer leaves out.
import markup
import ./geometry { Point }
import ./marks { Mark, Writing, barbs, dot_diameter }
import ./pages { Figure, Page }

// `is_page` knows a page by its first and fourth lines. So keep the svg tag, the title, the
// heading's group and its braille on one line each, with nothing between them, or a later run will
// take these pages for somebody else's files and refuse to replace them.
pub fn render(page: Page) -> Text {
  width = millimeters(page.paper.width)
  height = millimeters(page.paper.height)
  figures = page.figures.map(figure => group(figure))
  contents: Html = "<title>{page.title}</title>\n{figures}"

  // Without the style, a browser shrinks the page to fit inside margins of its own. An Html can't
  // have a style in an svg, so this frame is plain text, and print has to stay in `contents`.
  """
    <svg xmlns="http://www.w3.org/2000/svg" width="{width}mm" height="{height}mm" viewBox="0 0 {width} {height}" stroke-linecap="round">
    {contents.xml()}<style>@page \{ size: {width}mm {height}mm; margin: 0 }</style>
    </svg>

    """
}

// Returns true for a file that starts as `render` starts a page, with its heading in braille. That
// has to include the pages that earlier versions saved.
pub fn is_page(file: [u8]) -> Bool {
  [opening, _, _, heading, ..] = file.split('\n').list() else return false
  opening.starts_with("<svg xmlns=") and heading.starts_with(`<g class="braille"><title>`)
}

fn group(figure: Figure) -> Html {
  shapes = figure.marks.map(mark => shape(mark))
  "<g><title>{figure.description}</title>\n{shapes}</g>\n"
}

fn shape(mark: Mark) -> Html {
  match mark {
    :writing(writing) => dots(writing)
    :stroke(from, to, radius) => """
      <polyline points="{pair(from)} {pair(to)}" stroke="black" stroke-width="{millimeters(2 * radius)}"/>

      """
    :bead(center, radius) =>
      circle(Point { x: center.x - radius, y: center.y - radius }, 2 * radius)
    :arrowhead(tip, heading) => {
      (one, other) = barbs(tip, heading)
      "<polygon points=\"{pair(tip)} {pair(one)} {pair(other)}\"/>\n"
    }
  }
}

fn dots(writing: Writing) -> Html {
  circles = writing.dots().map(corner => circle(corner, dot_diameter))
  "<g class=\"braille\"><title>{writing.print}</title>\n{circles}</g>\n"
}

// `corner` is the top left of the square that the circle fills.
fn circle(corner: Point, diameter: Int) -> Html {
  radius = F64(diameter) / 2.0
  x = (F64(corner.x) + radius) / 10.0
  y = (F64(corner.y) + radius) / 10.0
  "<circle cx=\"{x}\" cy=\"{y}\" r=\"{radius / 10.0}\"/>\n"
}

fn pair(point: Point) -> Text { "{millimeters(point.x)},{millimeters(point.y)}" }

fn millimeters(length: Int) -> F64 { F64(length) / 10.0 }
