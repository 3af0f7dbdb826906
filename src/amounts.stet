// Finds the amounts in a word, to say where it's best cut. Half of an amount would read as another.
import unicode
import ./braille

// What holds a character to the one before it, firmest first.
pub type Bond =
  | fixed          // A point, and the neighbor that says what it means.
  | in_part        // Inside an amount, and not beside a letter, a slash or a hyphen.
  | between_parts  // Elsewhere inside an amount.
  | near           // Among commas, points and the amounts that they touch.
  | loose
  | broken  // A line has to end here.

table Role    | can_be_in_amount: Bool | stays_near: Bool {
  figure      | true                   | true
  sign        | true                   | true
  divider     | true                   | false
  punctuation | false                  | true
  other       | false                  | false
}

// Returns a bond for each character.
pub fn bonds(characters: [Char], table: braille.Table, max_cells: Int) -> List<Bond> {
  roles = List.filled_by(characters.size, at => role_at(characters, at, table))
  var found = List.filled_by(characters.size, at => {
    if at > 0 and roles[at - 1].stays_near and roles[at].stays_near { Bond.near } else { :loose }
  })

  amounts = amounts_in(roles)
  for (start, end) in amounts {
    for at in start + 1..end {
      found[at] = if roles[at - 1..at + 1].has(:divider) { :between_parts } else { :in_part }
    }
  }

  for at in 0..characters.size {
    if not table.can_cut(characters, at) { found[at] = :fixed }
  }

  // The point of 4a.5 would take the a with it if 4a just fills a line, and would read as a decimal
  // point at the start of the next. So it gets a line to itself.
  for (start, end) in amounts {
    if found.get(end) != :fixed { continue }
    amount = characters[start..end].map(character => "{character}").join("")
    if table.translate(amount).size <= max_cells < table.translate("{amount}.").size {
      found[end..end + 2].fill(:broken)
    }
  }

  found
}

// Returns where each amount starts and ends.
fn amounts_in(roles: [Role]) -> List<(Size, Size)> {
  var found = List<(Size, Size)>(), start: Size = 0
  for end in 0..=roles.size {
    if end < roles.size and roles[end].can_be_in_amount { continue }
    if roles[start..end].has(:figure) { found.push((start, end)) }
    start = end + 1
  }

  found
}

fn role_at(characters: [Char], at: Size, table: braille.Table) -> Role {
  character = characters[at]
  if is_figure(character, table) { return :figure }
  if is_currency_or_percent(character) or braille.is_leading_point(characters, at) { return :sign }
  if braille.ends_a_letter(character) { return :divider }

  joins_figures = 0 < at < characters.size - 1
    and is_figure(characters[at - 1], table)
    and is_figure(characters[at + 1], table)
  match character {
    ',' | '.' if joins_figures => :sign
    '/' | '\u{2044}' | '-' | '\u{2010}' | '\u{2011}' if joins_figures => :divider
    '.' if not table.can_cut(characters, at) and characters[at - 1] != '.' => :other  // As in No.5.
    ',' | '.' => :punctuation
    else => :other
  }
}

// A digit, or a sign such as ½, whether it's a number in print or in the table's braille.
fn is_figure(character: Char, table: braille.Table) -> Bool {
  braille.is_numeral(character)
    or (table.ends_in_a_number(character) and not is_currency_or_percent(character))
}

fn is_currency_or_percent(character: Char) -> Bool {
  character is '%' | '‰' | '‱' | '٪' | '﹪' | '％'
    or unicode.category(character) is :currency_symbol
}
