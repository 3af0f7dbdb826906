// Cuts a word that's longer than a line. Half of an amount would read as another, so it finds what
// holds each character to the one before it, and cuts where that's weakest.
part of wrapping

// What holds a character to the one before it, firmest first. One that depends on room holds
// whenever both sides fit on a line together.
table Bond      | depends_on_room: Bool {
  fixed         | false  // A point, and the neighbor that says what it means.
  in_part       | true   // Inside an amount, and not beside a letter, a slash or a hyphen.
  between_parts | true   // Elsewhere inside an amount.
  near          | true   // Among commas, points and the amounts that they touch.
  loose         | true
  broken        | false  // A line has to end here.
}

// Returns the word in pieces that each fit on a line. It's only cut if it's longer than one.
fn pieces(word: Str, table: braille.Table, max_cells: Int) -> List<Text> {
  claim if succeeds {
    all_unspaced(result) == unspaced(word) and all_fit(result, table, max_cells)
  }

  claim if fits(word, table, max_cells) { succeeds and result == [word] }

  if table.translate(word).size <= max_cells { return [word] }

  // Firmer bonds are joined first, so an amount is whole before anything else shares its line.
  bonds = bonds_in(word.char_list(), table, max_cells)
  var found = smallest_pieces(word, bonds, table, max_cells)
  for bond in Bond.all {
    if bond.depends_on_room and bonds.has(bond) {
      found = joined_by(bond, found, bonds, table, max_cells)
    }
  }

  found
}

// Returns what's never cut: each character, or a point and the neighbor that says what it means.
fn smallest_pieces(word: Str, bonds: [Bond], table: braille.Table, max_cells: Int) -> List<Text> {
  claim if succeeds {
    all_unspaced(result) == unspaced(word) and all_fit(result, table, max_cells)
  }

  var found = List<Text>(), at = 0
  for character in word.chars {
    invariant all_unspaced(found) + unspaced(_rest) == unspaced(word)

    add_character(edit found, "{character}", bonds[at])
    at += 1
  }

  prove all_unspaced(found) == unspaced(word)
  for piece in found {
    if table.translate(piece).size > max_cells {
      fail Mistake { message: "the braille for {piece} is too wide for the paper" }
    }
  }

  found
}

fn add_character(edit found: List<Text>, character: Str, bond: Bond) {
  claim all_unspaced(found) == all_unspaced(old found) + unspaced(character)

  if bond is :fixed and found.pop() is some(piece) {
    found.push("{piece}{character}")
  } else {
    found.push(character)
  }
}

// Joins each piece whose first character has this bond to the one before it, where there's room.
fn joined_by(
  bond: Bond,
  take smaller: List<Text>,
  bonds: [Bond],
  table: braille.Table,
  max_cells: Int,
) -> List<Text> {
  proved require all_fit(smaller, table, max_cells)
  claim all_unspaced(result) == all_unspaced(old smaller) and all_fit(result, table, max_cells)

  var found = List<Text>(), at = 0
  for piece in take smaller {
    is_held = bonds[at] == bond
    at += piece.char_count()
    if is_held { attach(edit found, "", piece, table, max_cells) } else { found.push(piece) }
  }

  found
}

// Returns a bond for each character.
fn bonds_in(characters: [Char], table: braille.Table, max_cells: Int) -> List<Bond> {
  word = Word(characters, table, max_cells)
  List.filled_by(characters.size, at => word.bond_at(at, table))
}

// What's known of a word's characters, by their positions.
data Word {
  characters: [Char],
  roles: List<Role>,
  is_in_amount: List<Bool>,

  // Such a point gets its own line. If 4a just fills a line, the point of 4a.5 can't stay with the
  // a without cutting the amount, and would read as a decimal point if it went with the 5.
  is_lone_point: List<Bool>,
}

fn Word.new(characters: [Char], table: braille.Table, max_cells: Int) -> Word {
  roles = List.filled_by(characters.size, at => role_at(characters, at, table))
  var is_in_amount = List.filled(characters.size, false)
  var is_lone_point = List.filled(characters.size, false)
  for (start, end) in amounts_in(roles) {
    is_in_amount[start..end].fill(true)
    if roles.get(end) == :abbreviation_point {
      is_lone_point[end] = fills_a_line(characters[start..end], table, max_cells)
    }
  }

  Word { characters, roles, is_in_amount, is_lone_point }
}

fn Word.bond_at(self, at: Size, table: braille.Table) -> Bond {
  if at == 0 { return :loose }
  if @is_lone_point[at - 1] or @is_lone_point[at] { return :broken }
  if would_change_a_point(@characters, at, table) { return :fixed }

  (before, after) = (@roles[at - 1], @roles[at])
  if @is_in_amount[at - 1] and @is_in_amount[at] {
    return if before.ends_a_part or after.ends_a_part { :between_parts } else { :in_part }
  }

  if before.stays_near and after.stays_near { :near } else { :loose }
}

// Returns true if a cut before this position would part a leading point from its digit, or leave a
// full stop at the start of a line, where it would get the number sign.
fn would_change_a_point(characters: [Char], at: Size, table: braille.Table) -> Bool {
  braille.point_at(characters, at - 1) == :leading
    or (braille.point_at(characters, at) is some(:after_letter | :after_point)
      and table.has_number_sign())
}

// Returns true if the amount fits on a line, but wouldn't with a point after it.
fn fills_a_line(amount: [Char], table: braille.Table, max_cells: Int) -> Bool {
  print = amount.map(character => "{character}").join("")
  table.translate(print).size <= max_cells < table.translate("{print}.").size
}

// A figure is a digit, or a sign such as ½. A separator is a comma or a point between two figures,
// and a slash or a hyphen only counts between two figures too.
table Role            | in_amounts: Bool | ends_a_part: Bool | stays_near: Bool {
  figure              | true             | false             | true
  currency_or_percent | true             | false             | true
  leading_point       | true             | false             | true  // As in $.01.
  separator           | true             | false             | true
  slash_or_hyphen     | true             | true              | false
  letter              | true             | true              | false
  abbreviation_point  | false            | false             | false  // As in No.5.
  punctuation         | false            | false             | true   // Other , and .
  other               | false            | false             | false
}

// Returns where each amount starts and ends.
fn amounts_in(roles: [Role]) -> List<(Size, Size)> {
  var found = List<(Size, Size)>(), start: Size = 0
  for end in 0..=roles.size {
    if end < roles.size and roles[end].in_amounts { continue }
    if roles[start..end].has(:figure) { found.push((start, end)) }
    start = end + 1
  }

  found
}

fn role_at(characters: [Char], at: Size, table: braille.Table) -> Role {
  character = characters[at]
  point = braille.point_at(characters, at)
  if is_figure(character, table) { return :figure }
  if is_currency_or_percent(character) { return :currency_or_percent }
  if point == :leading { return :leading_point }
  if braille.ends_a_letter(character) { return :letter }

  joins_figures = 0 < at < characters.size - 1
    and is_figure(characters[at - 1], table)
    and is_figure(characters[at + 1], table)
  if joins_figures and character is ',' | '.' { return :separator }
  if joins_figures and is_slash_or_hyphen(character) { return :slash_or_hyphen }
  if point == :after_letter and table.has_number_sign() { return :abbreviation_point }
  if character is ',' | '.' { :punctuation } else { :other }
}

// A digit, or a sign such as ½, whether it's a number in print or in the table's braille.
fn is_figure(character: Char, table: braille.Table) -> Bool {
  braille.is_numeral(character)
    or (table.ends_in_a_number(character) and not is_currency_or_percent(character))
}

// After % come the signs for per thousand and per ten thousand, and its Arabic, small and
// full-width forms.
fn is_currency_or_percent(character: Char) -> Bool {
  character is '%' | '‰' | '‱' | '٪' | '﹪' | '％'
    or unicode.category(character) is :currency_symbol
}

// These look just like the keyboard's / and -.
const fraction_slash: Char = '\u{2044}'
const typeset_hyphen: Char = '\u{2010}'
const no_break_hyphen: Char = '\u{2011}'

fn is_slash_or_hyphen(character: Char) -> Bool {
  ['/', fraction_slash, '-', typeset_hyphen, no_break_hyphen].has(character)
}
