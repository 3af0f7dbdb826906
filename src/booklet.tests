import ./deals { Draft }
import ./svg
import ./samples { Debt, deal_of, draft_of, english, english_text, everyone_owes_everyone }

fn pages_for(draft: Draft, table: braille.Table, paper: Paper) -> Booklet {
  make(History.new(draft, table), paper)
}

test "the key comes first, and the files sort in reading order" {
  leaves = pages_for(draft_of(everyone_owes_everyone(11)), english(), :a4).leaves
  names = leaves.map(leaf => leaf.file_name)
  expect names.is_sorted() and Set.of(names).size == names.size
  expect names.all(name => is_page_name(name))

  key_count = leaves.count(leaf => leaf.page.title.starts_with("key"))
  sheet_count = leaves.size - key_count
  expect key_count >= 10 and sheet_count >= 10
  for index in 0..key_count {
    expect leaves[index].page.title == "key {index + 1} of {key_count}"
  }

  expect leaves[key_count].page.title == "sheet 1 of {sheet_count}"
}

test "any deal makes pages that pass their check" (owed: List<Debt>, paper: Paper) {
  expect pages_for(draft_of(deal_of(owed)), english(), paper).leaves.size >= 2
}

test "characters with no braille are all named, wherever they are" {
  draft = deals.parse("title: ½\nparty: Peña\nparty: b\nadded: Peña -> b: Pay ¥5")
  expect pages_for(draft, english(), :a4) fails MissingBraille { characters: ['½', 'ñ', '¥'] }
}

test "a heading that's too wide is refused, and not shrunk" {
  table = braille.Table.parse(english_text.replace("number 3456", "number {"3456-".repeat(12)}1"))
  expect pages_for(deals.parse("party: Ann"), table, :a4) fails Mistake {
    message: "the heading \"key 1 of 1\" is too wide for the paper",
    ..,
  }
}

test "each page is known for one of ours, so that a later run can replace it" {
  for leaf in pages_for(draft_of(everyone_owes_everyone(4)), english(), each(Paper.all)).leaves {
    expect svg.is_page(svg.render(leaf.page))
  }
}

test "other files aren't taken for pages" {
  expect not is_page_name(each("key.svg", "key-.svg", "key-1.png", "logo-1.svg", "sheet-1-old.svg"))
}

type SignCells = Int where 1 <= it <= 6

test "wide number signs and long amounts make pages too" (
  owed: List<Debt>,
  paper: Paper,
  sign_cells: SignCells,
  groups: u8,
) {
  sign = List.filled(sign_cells, "3456").join("-")
  table = braille.Table.parse(english_text.replace("number 3456", "number {sign}"))
  deal = Deal { ..deal_of(owed.first_items(12)), title: "§ 2.1(b) $1{",000".repeat(groups)}a" }
  expect pages_for(draft_of(deal), table, paper).leaves.size >= 2
}
