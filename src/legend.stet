// The key that comes before the diagrams. Its own words use only a to z and 0 to 9, which every
// table has.
import ./deals { Changes, Deal, Obligation, Revision }
import ./keys { Key }
import ./sheets { Sheet }
import ./textures

// An entry's first line starts at the margin, and its other lines are indented.
pub type Entry = heading(Text) | item(head: Text, detail: Text) | sample(Revision)

spec fn sheet_numbers(sheets: [Sheet], party: Size, count: Int) -> List<Int> {
  range_list(0, count)
    .filter(at => sheets.get(at) is some(sheet) and sheet.boxes.has(party))
    .map(at => at + 1)
}

// The entry has the party's key and name, and lists just the sheets that have its box.
spec fn tells_of_party(
  entry: Entry,
  party: Size,
  deal: Deal,
  party_keys: [Key],
  sheets: [Sheet],
) -> Bool {
  (some(key), some(name)) = (party_keys.get(party), deal.parties.get(party)) else return false
  numbers = sheet_numbers(sheets, party, sheets.size).map(number => signed_decimal(number))
  start = if numbers.size == 1 { "on sheet " } else { "on sheets " }
  entry is :item(head, detail)
    and head == "{key.print} {name}"
    and detail.bytes == start.bytes + numbers.join(" ")
}

// Where a party's entry is, if each earlier one is followed by any entry for its old name.
spec fn party_place(deal: Deal, party: Int) -> Int {
  party + range_list(0, party).count(earlier => deal.old_name(earlier) is not none)
}

// The party's entry is at this position, and any old name is in the next.
spec fn lists_party(
  listed: [Entry],
  at: Int,
  party: Size,
  deal: Deal,
  party_keys: [Key],
  sheets: [Sheet],
) -> Bool {
  (some(entry), some(key)) = (listed.get(at), party_keys.get(party)) else return false
  tells_of_party(entry, party, deal, party_keys, sheets)
    and is_followed_by_was(listed, at, key.print, deal.old_name(party))
}

// If there's an old name or wording, the next entry gives it under the same label.
spec fn is_followed_by_was(listed: [Entry], at: Int, label: Str, was: Text?) -> Bool {
  text = was else return true
  listed.get(at + 1) is some(:item(head, detail)) and head == "{label} was" and detail == text
}

// The entry has all of the obligation, and names a sheet that has its line.
spec fn tells_of_obligation(
  entry: Entry,
  n: Size,
  deal: Deal,
  party_keys: [Key],
  sheets: [Sheet],
) -> Bool {
  owed = deal.obligations.get(n) else return false
  (some(from), some(to)) = (party_keys.get(owed.from), party_keys.get(owed.to)) else return false
  :item(head, detail) = entry else return false
  detail == owed.text and any at, sheet in sheets {
    sheet.has_line(n)
      and head == "{owed.number} {from.print} to {to.print} {owed.revision.name} sheet {at + 1}"
  }
}

// Where an obligation's entry is, if each earlier one is followed by any entry for its old wording.
spec fn obligation_place(deal: Deal, n: Int) -> Int {
  require 0 <= n <= deal.obligations.size

  n + deal.obligations[..n].count(owed => owed.was is not none)
}

// Each obligation is listed once, in order, and directly followed by any old wording. That leaves
// no room for anything else.
spec fn lists_obligations(listed: [Entry], deal: Deal, party_keys: [Key], sheets: [Sheet]) -> Bool {
  listed.size == obligation_place(deal, deal.obligations.size)
    and every n in 0..deal.obligations.size {
      lists_obligation(listed, n, deal, party_keys, sheets)
    }
}

spec fn lists_obligation(
  listed: [Entry],
  n: Size,
  deal: Deal,
  party_keys: [Key],
  sheets: [Sheet],
) -> Bool {
  owed = deal.obligations.get(n) else return false
  at = obligation_place(deal, n)
  entry = listed.get(at) else return false
  tells_of_obligation(entry, n, deal, party_keys, sheets)
    and is_followed_by_was(listed, at, owed.label(), owed.was)
}

// The obligations are all that comes after their heading.
spec fn ends_with_obligations(
  key: [Entry],
  deal: Deal,
  party_keys: [Key],
  sheets: [Sheet],
) -> Bool {
  start = key.size - obligation_place(deal, deal.obligations.size)
  key.get(start - 1) == :heading("obligations")
    and lists_obligations(key[start..], deal, party_keys, sheets)
}

pub spec fn tells_all(key: [Entry], deal: Deal, party_keys: [Key], sheets: [Sheet]) -> Bool {
  (if deal.title is some(title) { key.first() == :item(title, "") } else { true })
    and (every party in 0..deal.parties.size {
      any at in 0..key.size { lists_party(key, at, party, deal, party_keys, sheets) }
    })
    and (deal.obligations.is_empty() or ends_with_obligations(key, deal, party_keys, sheets))
}

pub fn entries(deal: Deal, party_keys: [Key], sheets: [Sheet]) -> List<Entry> {
  claim tells_all(result, deal, party_keys, sheets)

  var found = List<Entry>()
  if deal.title is some(title) { found.push(:item(title, "")) }
  if deal.changes is some(changes) { found.append(change_entries(changes, deal, party_keys)) }
  found.push(:heading("parties"))
  found.append(party_entries(deal, party_keys, sheets))
  if deal.obligations.is_empty() { return found }

  found.push(:heading("lines"))
  found.push(:item("an arrow points to the party that is owed", ""))
  in_use = Revision.all.filter(revision => deal.obligations.any(each => each.revision == revision))
  found.append(in_use.map(revision => Entry.sample(revision)))

  found.push(:heading("obligations"))
  found + obligation_entries(deal, party_keys, sheets)
}

fn change_entries(changes: Changes, deal: Deal, party_keys: [Key]) -> List<Entry> {
  listed = listing("changed", numbers_of(deal, :changed))
    + listing("added", numbers_of(deal, :added))
    + listing("removed", numbers_of(deal, :removed))
    + listing("parties added", changes.parties_added.map(party => party_keys[party].print))
    + listing("parties removed", changes.parties_removed.map(party => party_keys[party].print))
    + listing("parties renamed", changes.old_names.map((party, _) => party_keys[party].print))

  var found: List<Entry> = [:heading("changes")]
  if changes.since is some(title) { found.push(:item("since {title}", "")) }
  if listed.is_empty() { found.push(:item("none", "")) }
  found + listed
}

fn numbers_of(deal: Deal, revision: Revision) -> List<Text> {
  deal.obligations.filter(owed => owed.revision == revision).map(owed => owed.label())
}

// Returns one entry, or none if there's nothing to list.
fn listing(start: Str, items: [Text]) -> List<Entry> {
  if items.is_empty() { [] } else { [:item("{start} {items.join(" ")}", "")] }
}

fn party_entries(deal: Deal, party_keys: [Key], sheets: [Sheet]) -> List<Entry> {
  claim result.size == party_place(deal, deal.parties.size)
  claim every party in 0..deal.parties.size {
    lists_party(result, party_place(deal, party), party, deal, party_keys, sheets)
  }

  numbers = party_sheets(deal.parties.size, sheets)
  var found = List<Entry>()
  for party, name in deal.parties {
    key = party_keys[party].print
    found.push(:item("{key} {name}", on_sheets(numbers[party])))
    if deal.old_name(party) is some(old_name) { found.push(:item("{key} was", old_name)) }
  }

  found
}

fn on_sheets(numbers: [Int]) -> Text {
  spec start = if numbers.size == 1 { "on sheet " } else { "on sheets " }
  claim result.bytes == start.bytes + numbers.map(number => signed_decimal(number)).join(" ")

  noun = if numbers.size == 1 { "sheet" } else { "sheets" }
  "on {noun} {numbers.map(number => "{number}").join(" ")}"
}

fn party_sheets(party_count: Size, sheets: [Sheet]) -> List<List<Int>> {
  claim result.size == party_count
  claim every party, numbers in result { numbers == sheet_numbers(sheets, party, sheets.size) }

  var found = List.filled(party_count, List<Int>())
  for at, sheet in sheets {
    invariant found.size == party_count
    invariant every party, numbers in found { numbers == sheet_numbers(sheets, party, at) }

    for seated, _ in sheet.boxes {
      invariant found.size == party_count
      invariant every party, numbers in found {
        numbers == sheet_numbers(sheets, party, if _rest.has(party) { at } else { at + 1 })
      }

      found[seated].push(at + 1)
    }
  }

  found
}

fn obligation_entries(deal: Deal, party_keys: [Key], sheets: [Sheet]) -> List<Entry> {
  claim lists_obligations(result, deal, party_keys, sheets)

  positions = line_sheets(sheets)
  var found = List<Entry>()
  for n, owed in deal.obligations {
    invariant found.size == obligation_place(deal, n)
    invariant every done in 0..n { lists_obligation(found, done, deal, party_keys, sheets) }

    ends = "{party_keys[owed.from].print} to {party_keys[owed.to].print}"
    found.push(
      :item("{owed.number} {ends} {owed.revision.name} sheet {positions[n] + 1}", owed.text)
    )
    if owed.was is some(wording) { found.push(:item("{owed.number} was", wording)) }
  }

  found
}

// Returns the position of each obligation's sheet.
fn line_sheets(sheets: [Sheet]) -> Map<Size, Size> {
  claim every n, at in result { at < sheets.size and sheets[at].has_line(n) }

  var positions = Map<Size, Size>()
  for at, sheet in sheets {
    for line in sheet.lines { positions[line.obligation] = at }
  }

  positions
}

// The same key in print, for the assistant or a screen reader.
pub fn printed(key: [Entry]) -> Text {
  lines = key.map(entry => match entry {
    :heading(text) => "\n{text}\n"
    :item(head, detail) => if detail.is_empty() { "{head}\n" } else { "{head}\n  {detail}\n" }
    :sample(revision) => "{textures.name(revision)} means {revision.name}\n"
  })

  lines.join("").trim_start()
}
