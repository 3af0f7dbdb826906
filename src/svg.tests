test "each mark is written in millimeters, and print is escaped" {
  shapes: List<Mark> = [
    :writing(Writing { corner: Point { x: 200, y: 200 }, cells: [0b001001], print: "<c>" }),
    :stroke(Point { x: 200, y: 400 }, Point { x: 305, y: 400 }, 5),
    :bead(Point { x: 400, y: 400 }, 13),
    :arrowhead(Point { x: 600, y: 400 }, :east),
  ]
  page = Page.new(:letter, "A & B", [Figure { role: :text, description: "all", marks: shapes }])
  expect render(page) == """
    <svg xmlns="http://www.w3.org/2000/svg" width="215.9mm" height="279.4mm" viewBox="0 0 215.9 279.4" stroke-linecap="round">
    <title>A &amp; B</title>
    <g><title>all</title>
    <g class="braille"><title>&lt;c&gt;</title>
    <circle cx="20.75" cy="20.75" r="0.75"/>
    <circle cx="23.25" cy="20.75" r="0.75"/>
    </g>
    <polyline points="20,40 30.5,40" stroke="black" stroke-width="1"/>
    <circle cx="40" cy="40" r="1.3"/>
    <polygon points="60,40 51,44 51,36"/>
    </g>
    <style>@page \{ size: 215.9mm 279.4mm; margin: 0 }</style>
    </svg>

    """
}
