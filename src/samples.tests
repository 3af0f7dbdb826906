// Inputs and helpers that several modules' tests share.
import ./braille
import ./courses { Course, Leg }
import ./deals { Deal, Draft, Obligation, Revision }
import ./diagrams
import ./drafts { History }
import ./geometry { Point }
import ./layout
import ./legend { Entry }
import ./pages { Paper }
import ./source { Mistake }

pub const english_text: Str = embed "../examples/english.table"

pub fn english() -> braille.Table { braille.Table.parse(english_text) }

// English, with two signs that end in a number of their own.
pub const fractions_text = "{english_text}\n½ 3456-1-34-12\n² 35-3456-12"

pub fn with_fractions() -> braille.Table { braille.Table.parse(fractions_text) }

// A table with no number sign, whose digits are in the lower part of the cell.
pub const unsigned_text = "{english_letters()}\n{lowered_digits}\ncapital 6\n. 46\n- 36"

pub fn unsigned() -> braille.Table { braille.Table.parse(unsigned_text) }

pub fn english_letters() -> Text {
  english_text.lines().filter(line => line.get(0) is some('a'..='z') and line[1] == ' ').join("\n")
}

pub const lowered_digits = "1 2\n2 23\n3 25\n4 256\n5 26\n6 235\n7 2356\n8 236\n9 35\n0 356"

// Shows cells as Unicode's braille patterns, and a blank cell as a space.
pub fn shown(cells: [braille.Cell]) -> Text {
  cells.map(cell => "{Char.of(0x2800 + u32(cell)) else '?'}").join("").replace("\u{2800}", " ")
}

// Returns "accepted", or else the mistake's line, which is 0 for the whole file, and its message.
pub fn verdict_on<T>(parse: fn() -> T fails Mistake) -> Text {
  _ = parse() catch mistake { return "{mistake.line_number else 0}: {mistake.message}" }
  "accepted"
}

pub fn course_through(corners: [(Int, Int)]) -> Course {
  points = corners.map(((x, y)) => Point { x, y })
  Course {
    legs: List.filled_by(points.size - 1, at => Leg { from: points[at], to: points[at + 1] }),
  }
}

// Few enough parties that obligations often share one, and more than fit on most sheets.
pub type Party = Int where 0 <= it < 12

pub data Debt { from: Party, to: Party, revision: Revision }

// Debts of a party to itself are left out, since the deal's reader refuses them.
pub fn deal_of(debts: [Debt]) -> Deal {
  var obligations = List<Obligation>()
  for Debt { from, to, revision } in debts {
    if from == to { continue }
    obligations.push(Obligation { number: obligations.size + 1, from, to, revision, text: "Pay." })
  }

  Deal { parties: List.filled_by(12, party => "Party {party}"), obligations }
}

// The draft that's drawn as this deal, when there's none before it.
pub fn draft_of(deal: Deal) -> Draft {
  Draft { title: deal.title, parties: deal.parties, obligations: deal.obligations }
}

// Each of the parties owes each of the others.
pub fn everyone_owes_everyone(party_count: Party) -> Deal {
  var debts = List<Debt>()
  for from in 0..party_count {
    for to in 0..party_count {
      debts.push(Debt { from, to, revision: Revision.all[(from + to) % 4] })
    }
  }

  deal_of(debts)
}

pub const sale = """
  title: Sale
  party: Buyer
  party: Seller
  changed: Buyer -> Seller: Pay $5.
  unchanged: Seller -> Buyer: Deliver.
  """

// The drafts are oldest first.
pub fn history_of(texts: [Str]) -> History {
  var history = History.new(deals.parse(texts[0]), english())
  for text in texts[1..] { history = history.after(deals.parse(text)) }
  history
}

pub fn key_for(text: Str, paper: Paper, after: [Str] = []) -> List<Entry> {
  history = history_of(after + [text])
  deal = history.deal()
  sheets = layout.lay_out(deal, paper, diagrams.label_widths(deal, english()))
  legend.entries(deal, history.party_keys(), sheets)
}

// So few words that obligations often share some, or all.
pub type Word = pay | rent | now | the | tax | late

pub data Clause { is_reversed: Bool, first: Word, rest: List<Word> }

pub fn Clause.text(self) -> Text {
  ([@first] + @rest.first_items(5)).map(word => word.name).join(" ")
}

// A slow model of matching. Each obligation is who owes whom, and its wording.
pub fn plain_matches(earlier: [(Text, Text)], later: [(Text, Text)]) -> List<Size?> {
  var pairs = List<(Bool, Int, Size, Size)>()
  for at, (parties, text) in earlier {
    for line, (later_parties, later_text) in later {
      if parties != later_parties { continue }
      words = Set.of(text.split(' ').list())
      later_words = Set.of(later_text.split(' ').list())
      shared = words.intersection(later_words).size
      if text == later_text {
        pairs.push((false, 0, at, line))
      } else if 2 * shared >= words.size or 2 * shared >= later_words.size {
        pairs.push((true, -shared, at, line))
      }
    }
  }

  var matches = List<Size?>.filled(earlier.size, none)
  for (_, _, at, line) in pairs.sorted() {
    if matches[at] is none and not matches.has(line) { matches[at] = line }
  }

  matches
}
