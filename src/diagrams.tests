import ./layout
import ./pages { Paper, is_readable }
import ./samples { Debt, deal_of, english, everyone_owes_everyone, shown }

fn drawn(deal: Deal, paper: Paper, party_keys: [Key]) -> List<List<Figure>> {
  table = english()
  sheets = layout.lay_out(deal, paper, label_widths(deal, table))
  sheets.map(sheet => figures(sheet, deal, party_keys, table))
}

fn braille_in(figure: Figure) -> List<Text> {
  figure.marks.filter_map(mark => if mark is :writing(writing) {
    shown(writing.cells)
  } else {
    none
  })
}

test "every sheet has its clearances" (owed: List<Debt>, paper: Paper) {
  deal = deal_of(owed)
  for sheet in drawn(deal, paper, keys.invent(deal.parties, english())) {
    expect is_readable(paper, sheet)
  }
}

test "crowded sheets have their clearances, even with the longest keys" {
  paper = each(Paper.all)
  widest = Key { print: "yyy", cells: List.filled(keys.longest, 63) }
  for sheet in drawn(everyone_owes_everyone(11), paper, List.filled(12, widest)) {
    expect is_readable(paper, sheet)
  }
}

test "a party has the same key on every sheet" {
  deal = everyone_owes_everyone(6)
  party_keys = keys.invent(deal.parties, english())
  for figure in drawn(deal, :a4, party_keys).flat_map(sheet => sheet) {
    if figure.role is :party(party, _) {
      expect braille_in(figure) == [shown(party_keys[party].cells)]
    }
  }
}

test "a line has its obligation's number" {
  deal = deal_of([Debt { from: 1, to: 0, revision: :changed }])
  lines = drawn(deal, :a4, keys.invent(deal.parties, english()))[0]
    .filter(figure => figure.role is :line(1, 0, _))
  expect lines.map(line => braille_in(line)) == [["⠼⠁"]]
}

test "a line's number is its obligation's own, and not its place in the deal" {
  var deal = deal_of([Debt { from: 1, to: 0, revision: :changed }])
  deal.obligations[0].number = 120
  lines = drawn(deal, :a4, keys.invent(deal.parties, english()))[0]
    .filter(figure => figure.role is :line(1, 0, _))
  expect lines.map(line => braille_in(line)) == [["⠼⠁⠃⠚"]]
  expect label_widths(deal, english()) == [braille_width(4)]
}
