// A Draft is the assistant's list of parties and obligations, which this module reads. A Deal is
// what's drawn, which drafts.stet works out from one draft or several.
import unicode
import ./source { Mistake }

pub type Revision = unchanged | changed | added | removed

// `from` owes `to`. Both are positions in the draft's or the deal's list of parties.
pub data Obligation {
  number: Size,
  from: Size,
  to: Size,
  revision: Revision,
  text: Text,
  was: Text? = none,  // The previous draft's wording, if a comparison found that it changed.
} where from != to

// The number beside the obligation's line.
pub fn Obligation.label(self) -> Text {
  claim result.bytes == signed_decimal(@number)

  "{@number}"
}

pub fn Obligation.has_parties_of(self, other: Obligation) -> Bool {
  @from == other.from and @to == other.to
}

// What a comparison found, besides the obligations' revisions. `since` is the previous draft's
// title.
pub data Changes {
  since: Text?,
  parties_added: List<Size> = [],
  parties_removed: List<Size> = [],
  old_names: Map<Size, Text> = Map(),  // Of the parties that were renamed, in their order.
}

// The newest draft, and whatever it dropped from the one just before.
pub data Deal {
  title: Text? = none,
  parties: List<Text> = [],
  obligations: List<Obligation> = [],
  changes: Changes? = none,  // Only if there was an earlier draft.
}

pub fn Deal.old_name(self, party: Size) -> Text? {
  changes = try @changes
  changes.old_names.get(party)
}

// Every word that the assistant wrote for the reader.
pub fn Deal.wording(self) -> Text {
  var texts: List<Text> = [@title else ""] + @parties
  if @changes is some(changes) and changes.since is some(title) { texts.push(title) }
  if @changes is some(changes) { texts.append(changes.old_names.values()) }
  for obligation in @obligations {
    texts.push(obligation.text)
    if obligation.was is some(text) { texts.push(text) }
  }

  texts.join(" ")
}

// A draft's line that says that its party `new_name` is the previous draft's `old_name`.
pub data Renaming { line_number: Int, old_name: Text, new_name: Text }

pub spec fn give_distinct_names(renamings: [Renaming]) -> Bool {
  every i in 0..renamings.size {
    every j in 0..i {
      unicode.name_key(renamings[i].new_name) != unicode.name_key(renamings[j].new_name)
    }
  }
}

// One file, as it was written. Its parties include those that it renames, by their new names.
pub data Draft {
  title: Text? = none,
  parties: List<Text> = [],
  renamings: List<Renaming> = [],
  obligations: List<Obligation> = [],
}

// The draft's words that are shown if it's the newest. The old names in its renamings aren't.
pub fn Draft.wording(self) -> Text {
  Deal { title: @title, parties: @parties, obligations: @obligations }.wording()
}

pub spec fn Draft.is_numbered_in_order(self) -> Bool {
  every at, obligation in @obligations { obligation.number == at + 1 }
}

// The draft so far, and each party's position by its name, whatever its case.
type Reader { is_oldest: Bool, draft: Draft = Draft {}, positions: Map<Text, Size> = Map() }
  claim @draft.is_numbered_in_order() and give_distinct_names(@draft.renamings)
  claim every renaming in @draft.renamings { @positions.has(unicode.name_key(renaming.new_name)) }

// Obligations are numbered from 1, in the order of their lines. Only the oldest draft may have
// revision marks.
pub fn parse(text: Str, is_oldest: Bool = true) -> Draft {
  claim if succeeds {
    result.is_numbered_in_order() and give_distinct_names(result.renamings)
  }

  var reader = Reader { is_oldest }
  for line in source.lines(text) { reader.add_line(line) }
  if reader.draft.parties.is_empty() { fail Mistake { message: "it lists no parties" } }
  reader.draft
}

table line_starts(is_oldest: Bool) -> Str {
  true  => "expected title:, party:, renamed:, owes:, unchanged:, changed:, added: or removed:"
  false => "expected title:, party:, renamed: or owes:"
}

fn Reader.add_line(edit self, line: source.Line) {
  (start, some(rest)) = line.text.cut(':') else fail line.mistake(line_starts(@is_oldest))
  word = start.trim().lower_ascii()
  if word == "title" {
    @set_title(line, rest.trim())
  } else if word == "party" {
    @add_party(line, rest.trim())
  } else if word == "renamed" {
    @add_renamed_party(line, rest)
  } else {
    @add_obligation(line, word, rest)
  }
}

fn Reader.revision_for(self, line: source.Line, word: Str) -> Revision {
  if word == "owes" { return :unchanged }
  revision = Revision.from_name(word) else fail line.mistake(line_starts(@is_oldest))
  if @is_oldest { return revision }
  fail line.mistake(
    "only the oldest draft may have revision marks, so use owes: in place of {word}:"
  )
}

fn Reader.set_title(edit self, line: source.Line, title: Str) {
  if title.is_empty() { fail line.mistake("the title is blank") }
  if @draft.title is not none { fail line.mistake("there's already a title") }
  @draft.title = title
}

fn check_name(line: source.Line, name: Str) {
  if name.is_empty() { fail line.mistake("the party has no name") }
  if name.has(':') or name.contains("->") {
    fail line.mistake("a party's name can't have : or -> in it")
  }
}

fn Reader.add_party(edit self, line: source.Line, name: Str) {
  check_name(line, name)
  key = unicode.name_key(name)
  if @positions.has(key) { fail line.mistake("{name} is listed twice") }
  @positions[key] = @draft.parties.size
  @draft.parties.push(name)
}

fn Reader.add_renamed_party(edit self, line: source.Line, rest: Str) {
  (before, some(after)) =
    rest.cut_text("->") else fail line.mistake("expected renamed: OLD NAME -> NEW NAME")
  (old_name, new_name) = (before.trim(), after.trim())
  check_name(line, old_name)
  @add_party(line, new_name)
  @draft.renamings.push(Renaming { line_number: line.number, old_name, new_name })
}

fn Reader.add_obligation(edit self, line: source.Line, word: Str, rest: Str) {
  revision = @revision_for(line, word)
  form = "expected {word}: PARTY -> PARTY: what is owed"
  (names, some(text)) = rest.cut(':') else fail line.mistake(form)
  (from_name, some(to_name)) = names.cut_text("->") else fail line.mistake(form)
  if from_name.is_blank() or to_name.is_blank() or text.is_blank() { fail line.mistake(form) }

  from = @position_of(line, from_name.trim())
  to = @position_of(line, to_name.trim())
  if from == to { fail line.mistake("{from_name.trim()} can't owe itself") }
  number = @draft.obligations.size + 1
  @draft.obligations.push(Obligation { number, from, to, revision, text: text.trim() })
}

fn Reader.position_of(self, line: source.Line, name: Str) -> Size {
  @positions.get(unicode.name_key(name))
    else fail line.mistake("{name} isn't listed as a party above this line")
}
