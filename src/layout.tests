import ./marks { braille_width }
import ./samples { Debt, deal_of, everyone_owes_everyone }

fn sheets_for(deal: Deal, paper: Paper, label_cells: Int = 3) -> List<Sheet> {
  lay_out(deal, paper, List.filled(deal.obligations.size, braille_width(label_cells)))
}

fn debts(pairs: [(samples.Party, samples.Party)]) -> Deal {
  deal_of(pairs.map(((from, to)) => Debt { from, to, revision: :added }))
}

fn expect_complete(deal: Deal, sheets: [Sheet]) {
  drawn = sheets.flat_map(sheet => sheet.lines.map(line => Int(line.obligation)))
  expect drawn.sorted() == List.filled_by(deal.obligations.size, n => n)
  for party in 0..deal.parties.size { expect sheets.any(sheet => sheet.boxes.has(party)) }
  for sheet in sheets {
    for Line { obligation, route, .. } in sheet.lines {
      expect sheet.boxes[deal.obligations[obligation].from].outline().has(route.nodes[0])
      expect sheet.boxes[deal.obligations[obligation].to].outline()
        .has(route.nodes[route.nodes.size - 1])
    }
  }
}

test "every party has a box, and every obligation one line between the right boxes" (
  owed: List<Debt>,
  paper: Paper,
) {
  deal = deal_of(owed)
  expect_complete(deal, sheets_for(deal, paper))
}

type LabelCells = Int where 1 <= it <= 12

// A line that's turned away only waits, so no other test would notice a search that wastes sheets.
test "a sheet takes every line that the search proposes" (
  owed: List<Debt>,
  paper: Paper,
  label_cells: LabelCells,
) {
  deal = deal_of(owed)
  label_widths = List.filled(deal.obligations.size, braille_width(label_cells))
  job = Job { deal, paper, label_widths }
  var boxes = Seating(), waiting: List<Size> = List.filled_by(deal.obligations.size, n => n)
  for party, seat in Grid.new(paper).seats() { boxes[party] = seat }
  proposed = job.most_lines(boxes, waiting)
  expect job.fill_sheet(boxes, edit waiting).lines.size == proposed.size
}

// A deal is only refused if the last resort fails. Its first line depends on nothing but the paper,
// the number's width and the preferred way in, so these are all the cases.
test "the last resort has room for any number of up to 12 cells" {
  job = Job {
    deal: debts([(0, 1)]),
    paper: each(Paper.all),
    label_widths: [braille_width(each(1..=12))],
  }

  var waiting: List<Size> = [0]
  boxes = far_corners(job.deal.obligations[0], Grid.new(job.paper).seats())
  expect job.fill_sheet(boxes, edit waiting).lines.size == 1

  var grid = Grid.new(job.paper), sheet = Sheet.new(job.paper)
  for party, seat in boxes {
    grid.add_box(seat)
    expect sheet.add_box(party, seat)
  }

  lines = job.route_relationship(edit grid, boxes, [0], each(routes.Preference.all))
  expect lines.all(line => sheet.add_line(line))
}

test "a ring of four with a diagonal fits on one sheet" {
  sheets = sheets_for(debts([(0, 1), (1, 2), (2, 3), (3, 0), (0, 2)]), :braille)
  expect sheets[0].lines.size == 5
}

test "three parties who each owe three others can't be drawn flat, so a line moves" {
  deal = debts([(0, 3), (0, 4), (0, 5), (1, 3), (1, 4), (1, 5), (2, 3), (2, 4), (2, 5)])
  sheets = sheets_for(deal, each(Paper.all))
  expect_complete(deal, sheets)
  expect sheets.count(sheet => not sheet.lines.is_empty()) == 2
}

test "two parties' lines stay on one sheet when there's room for them" {
  deal = everyone_owes_everyone(7)
  for sheet in sheets_for(deal, each(Paper.all)) {
    drawn = sheet.lines.map(line => deal.obligations[line.obligation])
    for one in drawn {
      expect drawn.any(other => other.from == one.to and other.to == one.from)
    }
  }
}

test "a deal between two parties has at least four lines to a sheet" {
  deal = debts(List.filled(12, (0, 1)))
  expect sheets_for(deal, each(Paper.all)).count(sheet => not sheet.lines.is_empty()) <= 3
}

test "crowded deals spread over more sheets" {
  deal = each(everyone_owes_everyone(7), debts(List.filled(30, (0, 1))))
  expect_complete(deal, sheets_for(deal, each(Paper.all)))
}

test "parties with no obligations fill the spare seats, and then sheets of their own" {
  expect sheets_for(debts([(0, 1)]), :braille).map(sheet => sheet.boxes.size) == [9, 3]
}

test "a wide number gets a longer line, and one that can't fit is refused" {
  deal = debts([(0, 1)])
  expect_complete(deal, sheets_for(deal, :a4, label_cells: 12))
  expect sheets_for(deal, :a4, label_cells: 40) fails Mistake {
    message: "the number of obligation 1 is too wide for the paper",
    ..,
  }
}

test "a number that's too wide is named as the key would give it" {
  var deal = debts([(0, 1)])
  deal.obligations[0].number = 120
  expect sheets_for(deal, :a4, label_cells: 40) fails Mistake {
    message: "the number of obligation 120 is too wide for the paper",
    ..,
  }
}
