import ./samples { english, key_for, sale }

fn lines_on(figure: Figure) -> List<Text> {
  figure.marks.filter_map(mark => if mark is :writing(writing) { writing.print } else { none })
}

test "an entry isn't split between pages, and a heading isn't left at the foot of one" {
  filler = List.filled(each(0..30), Entry.item("filler", ""))
  key = filler + [Entry.heading("heading"), Entry.item("head", "detail")]
  last_page = figures(key, english(), :a4).last() else panic("no pages")
  expect lines_on(last_page).last_items(3) == ["heading", "head", "detail"]
}

test "wherever the pages break, they're readable and have every word" (
  word_count: u8,
  paper: Paper,
) {
  text = "word ".repeat(word_count)
  key = key_for(
    "title: A {text}\n{sale.trim_prefix("title: Sale")}\nadded: Buyer -> Seller: A {text}",
    paper,
  )
  key_pages = figures(key, english(), paper)
  for page in key_pages {
    expect not page.marks.is_empty() and pages.is_readable(paper, [page])
  }

  on_pages = key_pages.flat_map(page => lines_on(page)).join(" ")
  var in_print = legend.printed(key).words().list().join(" ")
  for revision in Revision.all {
    in_print = in_print.replace("{textures.name(revision)} means ", "")
  }

  expect on_pages == in_print
}

test "a sample has its clearances wherever it falls, even at the top of a page" {
  key = List.filled(each(0..3), Entry.item("filler", "")) + List.filled(30, Entry.sample(:added))
  for page in figures(key, english(), :a4) {
    expect pages.is_readable(:a4, [page])
    expect page.marks.all(mark => Paper.a4.body().covers(mark.bounds()))
  }
}

// Every table has one cell for each of these letters, so these are all the cases.
test "each revision's name fits beside its sample, on every paper" {
  expect figures([:sample(each(Revision.all))], english(), each(Paper.all)).size == 1
}
