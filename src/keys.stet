// Invents a short key for each party.
import unicode
import ./braille { Cell, letters }
import ./source { Mistake }

// A party's box has room for this many cells.
pub const longest = 3

pub data Key { print: Text, cells: List<Cell> }

// Keys are compared as the finger meets them.
pub spec fn are_distinct(keys: [Key]) -> Bool {
  every i in 0..keys.size {
    every j in 0..i { keys[i].cells != keys[j].cells }
  }
}

// These words stand beside keys, as in "1 bu to se" and "on sheet 1".
pub spec fn feels_like_a_word(key: Key, table: braille.Table) -> Bool {
  table.spells("to", key.cells) or table.spells("on", key.cells)
}

// Returns a key for each name, which is its first choice that hasn't been given already.
pub fn invent(names: [Text], table: braille.Table, given: [Key] = []) -> List<Key> {
  claim if succeeds { result.size == names.size }
  claim if succeeds {
    every key in result {
      2 <= key.cells.size <= longest and table.spells(key.print, key.cells)
    }
  }

  claim if succeeds { are_distinct(result) }
  claim if succeeds {
    every key in result { not feels_like_a_word(key, table) }
  }

  claim if succeeds {
    every key in result {
      every other in given { key.cells != other.cells }
    }
  }

  reserved = [table.translate("to"), table.translate("on")]
  var keys = List<Key>(), taken = Set.of(reserved), spares_used = 0
  for at, key in given {
    invariant every word in reserved { taken.has(word) }
    invariant every other in given[..at] { taken.has(other.cells) }

    _ = taken.add(key.cells)
  }

  for name in names {
    invariant every key in keys { taken.has(key.cells) }
    invariant every word in reserved { taken.has(word) }
    invariant every key in keys { not reserved.has(key.cells) }
    invariant every other in given { taken.has(other.cells) }
    invariant every key in keys {
      every other in given { key.cells != other.cells }
    }

    var ideas = ideas_for(name).reversed()
    loop {
      print = ideas.pop() else next_spare(edit spares_used)
      cells = table.translate(print)
      if 2 <= cells.size <= longest and taken.add(cells) {
        keys.push(Key { print, cells })
        break
      }
    }
  }

  keys
}

// Returns two-letter keys that recall the name, best first. Each is its first letter, and then
// another word's initial, or else another of its letters, or else any letter.
fn ideas_for(name: Str) -> List<Text> {
  words = name.words().map(word => key_letters(word)).filter(word => not word.is_empty())
  spelling = words.flat_map(word => word)
  first = spelling.first() else return []
  seconds = words[1..].map(word => word[0]) + spelling[1..] + letters.char_list()
  seconds.map(second => "{first}{second}")
}

// Returns the word's letters, small and without their accents. Only a to z count, since every table
// has those, and a key mustn't change when the table gains a letter.
fn key_letters(word: Str) -> List<Char> {
  unicode.nfd(unicode.lower(word)).char_list().filter(character => character is 'a'..='z')
}

// Counts through aa to zz, and then aaa to zzz.
fn next_spare(edit used: Int) -> Text {
  base = letters.size
  pairs = base * base
  if used == pairs + pairs * base {
    fail Mistake { message: "it has more parties than there are keys of three letters" }
  }

  places = if used < pairs {
    copy [used / base, used % base][..]
  } else {
    copy [used / pairs - 1, used / base % base, used % base][..]
  }

  used += 1
  places.map(place => "{Char(letters[place])}").join("")
}
