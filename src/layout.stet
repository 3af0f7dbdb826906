// Shares a deal's obligations among as many sheets as they need.
import ./deals { Deal, Obligation }
import ./grids { Grid, Seat }
import ./pages { Paper }
import ./routes
import ./seating { Seating }
import ./sheets { Line, Sheet }
import ./source { Mistake }

// `label_widths` has the width of each obligation's number.
data Job { deal: Deal, paper: Paper, label_widths: List<Int> }

// How many orders a sheet's lines are tried in.
const attempts = 4

spec fn times_in(waiting: [Size], obligation: Int) -> Int { waiting.count(n => n == obligation) }

spec fn times_on(lines: [Line], obligation: Int) -> Int {
  lines.count(line => line.obligation == obligation)
}

pub spec fn times_drawn(sheets: [Sheet], obligation: Int) -> Int {
  sheets.sum(sheet => times_on(sheet.lines, obligation))
}

pub spec fn has_box(sheets: [Sheet], party: Size) -> Bool {
  any sheet in sheets { sheet.boxes.has(party) }
}

// The line has its obligation's parties, and a label of the right size.
pub spec fn is_true_to(line: Line, deal: Deal, label_widths: [Int]) -> Bool {
  line.has_parties_from(deal)
    and line.obligation < label_widths.size
    and routes.holds_braille(line.route.label, label_widths[line.obligation])
}

spec fn Job.asks_for(self, lines: [Line]) -> Bool {
  every line in lines { is_true_to(line, @deal, @label_widths) }
}

pub fn lay_out(deal: Deal, paper: Paper, label_widths: [Int]) -> List<Sheet> {
  require label_widths.size == deal.obligations.size

  // No obligation is lost, or drawn twice.
  claim if succeeds {
    every n in 0..deal.obligations.size { times_drawn(result, n) == 1 }
  }

  claim if succeeds {
    every sheet in result {
      sheet.paper == paper and every line in sheet.lines { is_true_to(line, deal, label_widths) }
    }
  }

  claim if succeeds {
    every party in 0..deal.parties.size { has_box(result, party) }
  }

  job = Job { deal, paper, label_widths }
  var sheets = List<Sheet>(), last_seats = Seating()
  var waiting: List<Size> = List.filled_by(deal.obligations.size, n => n)
  while not waiting.is_empty() {
    invariant every n in 0..deal.obligations.size {
      times_drawn(sheets, n) + times_in(waiting, n) == 1
    }

    invariant every party, _ in last_seats { has_box(sheets, party) }

    sheet = job.next_sheet(edit waiting, last_seats)
    sheets.push(sheet)
    for party, seat in sheets[sheets.size - 1].boxes { last_seats[party] = seat }
  }

  everyone: List<Size> = List.filled_by(deal.parties.size, party => party)
  add_idle_parties(edit sheets, everyone.filter(party => not last_seats.has(party)), paper)
  sheets
}

// Returns a sheet with at least one of the waiting obligations, which no longer wait.
fn Job.next_sheet(self, edit waiting: List<Size>, last_seats: Seating) -> Sheet {
  claim if succeeds { result.paper == @paper and @asks_for(result.lines) }
  claim if succeeds {
    every n: Int {
      times_on(result.lines, n) + times_in(waiting, n) == times_in(old waiting, n)
    }
  }

  seats = Grid.new(@paper).seats()
  obligations = waiting.map(n => @deal.obligations[n])
  parties = seating.choose_parties(obligations, seats.size)
  var sheet = @fill_sheet(seating.arrange(parties, obligations, seats, last_seats), edit waiting)
  if not sheet.lines.is_empty() { return sheet }

  sheet = @fill_sheet(far_corners(obligations[0], seats), edit waiting)
  if sheet.lines.is_empty() {
    number = obligations[0].number
    fail Mistake { message: "the number of obligation {number} is too wide for the paper" }
  }

  sheet
}

// The last resort, since a very wide number only fits beside a long line.
fn far_corners(obligation: Obligation, seats: [Seat]) -> Seating {
  Map.of_pairs([(obligation.from, seats[0]), (obligation.to, seats[seats.size - 1])])
}

// Moves the obligations that can be drawn between these boxes out of `waiting`, and onto a sheet.
fn Job.fill_sheet(self, boxes: Seating, edit waiting: List<Size>) -> Sheet {
  claim result.paper == @paper and @asks_for(result.lines)
  claim every n: Int {
    times_on(result.lines, n) + times_in(waiting, n) == times_in(old waiting, n)
  }

  routed = @most_lines(boxes, waiting)
  var sheet = Sheet.new(@paper), left = List<Size>()
  for party, seat in boxes {
    // If a box is turned away, so are its lines.
    if routed.any(line => line.from == party or line.to == party) { _ = sheet.add_box(party, seat) }
  }

  for obligation in waiting {
    proposed = routed.first_where(line => line.obligation == obligation)
    is_drawn = proposed is some(line) and sheet.add_line(line)
    if not is_drawn { left.push(obligation) }
  }

  waiting = left
  sheet
}

// Returns the waiting obligations between each pair of seated parties, nearest pairs first.
fn Job.relationships(self, boxes: Seating, waiting: [Size]) -> List<List<Size>> {
  var by_pair = Map<(Size, Size), List<Size>>()
  for n in waiting {
    Obligation { from, to, .. } = @deal.obligations[n]
    if boxes.has(from) and boxes.has(to) {
      by_pair.get_or_insert((min(from, to), max(from, to)), []).push(n)
    }
  }

  pairs = by_pair.entry_list().sorted_by(pair => {
    (seating.distance(boxes, pair.key.0, pair.key.1), -pair.value.size)
  })

  pairs.map(pair => pair.value)
}

// If some relationships are shut out, this starts again with those in front.
fn Job.most_lines(self, boxes: Seating, waiting: [Size]) -> List<Line> {
  claim @asks_for(result)

  var order = @relationships(boxes, waiting), best = List<Line>()
  for _ in 0..attempts {
    lines = @route_in_order(boxes, order)
    if lines.size == order.sum(relationship => relationship.size) { return lines }
    order.sort_by_int(relationship => Int(lines.any(line => relationship.has(line.obligation))))
    if lines.size > best.size { best = lines }
  }

  best
}

// A reader who finds two parties' lines will take them for all that there are. So a relationship
// moves on whole, unless it didn't even fit when it had the sheet to itself.
fn Job.route_in_order(self, boxes: Seating, order: [List<Size>]) -> List<Line> {
  claim @asks_for(result)

  var grid = Grid.new(@paper), lines = List<Line>()
  for _, seat in boxes { grid.add_box(seat) }
  for relationship in order {
    var best_grid = copy grid, best = List<Line>()
    for preference in routes.Preference.all {
      var trial = copy grid
      added = @route_relationship(edit trial, boxes, relationship, preference)
      if added.size > best.size { (best_grid, best) = (trial, added) }
      if best.size == relationship.size { break }
    }

    if best.size == relationship.size or lines.is_empty() {
      grid = best_grid
      lines.append(best)
    }
  }

  lines
}

// Stops at the first line that has no room.
fn Job.route_relationship(
  self,
  edit grid: Grid,
  boxes: Seating,
  relationship: [Size],
  preference: routes.Preference,
) -> List<Line> {
  claim @asks_for(result)

  var lines = List<Line>()
  for n in relationship {
    Obligation { from, to, .. } = @deal.obligations[n]
    route = routes.add(edit grid, boxes[from], boxes[to], @label_widths[n], preference) else break
    lines.push(Line { obligation: n, from, to, route })
  }

  lines
}

// A party with no obligations gets a box wherever there's a seat to spare.
fn add_idle_parties(edit sheets: List<Sheet>, parties: [Size], paper: Paper) {
  claim every n: Int { times_drawn(sheets, n) == times_drawn(old sheets, n) }
  claim every at, sheet in sheets {
    if at < (old sheets).size {
      sheet.paper == (old sheets)[at].paper and sheet.lines == (old sheets)[at].lines
    } else {
      sheet.paper == paper and sheet.lines.is_empty()
    }
  }

  claim every party in parties { has_box(sheets, party) }
  claim every party: Size {
    if has_box(old sheets, party) { has_box(sheets, party) }
  }

  seats = Grid.new(paper).seats()
  var at = 0
  for party in parties {
    loop {
      if at == sheets.size { sheets.push(Sheet.new(paper)) }
      if seat_anywhere(edit sheets[at], party, seats) { break }
      at += 1
    }
  }
}

fn seat_anywhere(edit sheet: Sheet, party: Size, seats: [Seat]) -> Bool {
  claim every other: Size {
    sheet.boxes.has(other) == (old sheet.boxes.has(other) or (result and other == party))
  }

  for seat in seats {
    if sheet.add_box(party, seat) { return true }
  }

  false
}
