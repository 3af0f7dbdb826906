// Works out which of an earlier draft's obligations became which of a later one's.
import ./deals { Obligation }

// An obligation only matches one of the same party to the same party.
pub spec fn keep_parties(matches: [Size?], earlier: [Obligation], later: [Obligation]) -> Bool {
  matches.size <= earlier.size and every at, found in matches {
    if found is some(line) {
      line < later.size and later[line].has_parties_of(earlier[at])
    } else {
      true
    }
  }
}

pub spec fn are_alike(a: Obligation, b: Obligation) -> Bool {
  a.from == b.from and a.to == b.to and a.text == b.text
}

pub spec fn take_each_once(matches: [Size?]) -> Bool {
  every i in 0..matches.size {
    every j in 0..i { matches[i] is none or matches[i] != matches[j] }
  }
}

// The earlier obligation's match is the same word for word.
pub spec fn is_kept(at: Int, matches: [Size?], earlier: [Obligation], later: [Obligation]) -> Bool {
  (some(some(line)), some(owed)) = (matches.get(at), earlier.get(at)) else return false
  later.get(line) is some(successor) and are_alike(owed, successor)
}

pub spec fn is_copy(
  line: Size,
  matches: [Size?],
  earlier: [Obligation],
  later: [Obligation],
) -> Bool {
  any at, found in matches { found == line and is_kept(at, matches, earlier, later) }
}

// Of two that are the same word for word, at least one has a match that is too.
pub spec fn miss_no_copy(matches: [Size?], earlier: [Obligation], later: [Obligation]) -> Bool {
  every at, owed in earlier {
    is_kept(at, matches, earlier, later) or every line, other in later {
      if are_alike(owed, other) { is_copy(line, matches, earlier, later) }
    }
  }
}

// Returns the position in `later` of each earlier obligation's match. Both lists have to name
// parties by the same positions. Ties go to whichever comes first in `earlier`, and then in
// `later`.
pub fn pair_up(earlier: [Obligation], later: [Obligation]) -> List<Size?> {
  claim result.size == earlier.size and keep_parties(result, earlier, later)
  claim take_each_once(result) and miss_no_copy(result, earlier, later)

  var matches = match_same_wording(earlier, later)
  match_shared_words(edit matches, earlier, later)
  matches
}

type Copies = Map<(Size, Size, Text), List<Size>>

// Each line from `first` on is filed once, under its parties and wording, unless it has a match.
spec fn are_filed(copies: Copies, later: [Obligation], first: Int, matches: [Size?]) -> Bool {
  (every key, lines in copies {
    every i, line in lines {
      first <= line < later.size
        and (later[line].from, later[line].to, later[line].text) == key
        and not matches.has(line)
        and every j in 0..i { lines[j] > line }
    }
  })
    and every line, owed in later {
      line < first
        or matches.has(line)
        or (copies.get((owed.from, owed.to, owed.text)) is some(lines) and lines.has(line))
    }
}

fn match_same_wording(earlier: [Obligation], later: [Obligation]) -> List<Size?> {
  claim result.size == earlier.size and keep_parties(result, earlier, later)
  claim take_each_once(result) and miss_no_copy(result, earlier, later)

  // Each list is backward, so that the first of several copies is popped first.
  var copies = Copies()
  for line, owed in reverse later {
    invariant are_filed(copies, later, line, [])

    copies.get_or_insert((owed.from, owed.to, owed.text), []).push(line)
  }

  var matches = List<Size?>()
  for at, owed in earlier {
    invariant are_filed(copies, later, 0, matches)
      and matches.size == at
      and take_each_once(matches)
    invariant every done, found in matches {
      if found is some(line) {
        line < later.size and are_alike(earlier[done], later[line])
      } else {
        every line, other in later {
          if are_alike(earlier[done], other) { matches.has(line) }
        }
      }
    }

    matches.push(copies.get_or_insert((owed.from, owed.to, owed.text), []).pop())
  }

  matches
}

// An earlier obligation that shares at most this many words with any later one that's still free.
data Bid { shared: Int, at: Size }

fn goes_first(a: Bid, b: Bid) -> Bool { (-a.shared, a.at) < (-b.shared, b.at) }

spec fn adds_to(matches: [Size?], before: [Size?]) -> Bool {
  every at, found in before { found is none or matches.get(at) == some(found) }
}

// Listing every pair would take gigabytes for thousands of obligations between two parties. So each
// earlier one has a single bid, which is lowered whenever it comes first and proves too high.
fn match_shared_words(edit matches: List<Size?>, earlier: [Obligation], later: [Obligation]) {
  proved require keep_parties(matches, earlier, later), take_each_once(matches)
  claim matches.size == (old matches).size and keep_parties(matches, earlier, later)
  claim take_each_once(matches) and adds_to(matches, old matches)

  var free = FreeLines.new(later, taken: Set.of(matches.filter_map(line => line)))
  var bids = Heap<Bid>()
  for at, owed in earlier {
    if matches[at] is none {
      bids.push(Bid { shared: distinct_words(owed).size, at }, goes_first)
    }
  }

  while bids.pop(goes_first) is some(bid) {
    invariant every found in matches {
      if found is some(line) { not free.has(line) }
    }

    invariant every left in bids.unordered() {
      left.at < matches.size and (old matches)[left.at] is none
    }

    (line, shared) = free.closest_to(earlier[bid.at], later) else continue
    if shared < bid.shared {
      bids.push(Bid { shared, at: bid.at }, goes_first)
    } else {
      matches[bid.at] = line
      free.word_counts[line] = none
    }
  }
}

fn distinct_words(owed: Obligation) -> Set<Str> { Set.of(owed.text.words().list()) }

// The later draft's obligations that have no match yet. One that has a match has no word count.
type FreeLines { word_counts: List<Size?>, by_word: Map<(Size, Size, Text), List<Size>> }

spec fn FreeLines.has(self, line: Size) -> Bool { @word_counts.get(line) is some(some(_)) }

fn FreeLines.new(later: [Obligation], taken: Set<Size>) -> FreeLines {
  claim every line in taken { not result.has(line) }

  var free = FreeLines { word_counts: List.filled(later.size, none), by_word: Map() }
  for line, owed in later {
    if taken.has(line) { continue }
    words = distinct_words(owed)
    free.word_counts[line] = words.size
    for word in words {
      free.by_word.get_or_insert((owed.from, owed.to, word), []).push(line)
    }
  }

  free
}

// Of those that could be a change to `owed`, returns the first that shares the most words with it,
// and how many that is.
fn FreeLines.closest_to(self, owed: Obligation, later: [Obligation]) -> (Size, Int)? {
  claim if result is some((line, _)) { line < later.size and later[line].has_parties_of(owed) }
  claim if result is some((line, _)) { @has(line) }

  words = distinct_words(owed)
  var shared = List.filled(later.size, 0)
  for word in words {
    lines = @by_word.get((owed.from, owed.to, word)) else continue
    for line in lines { shared[line] += 1 }
  }

  var best: (Size, Int)? = none
  for line, other in later {
    word_count = @word_counts[line] else continue
    could_be = other.has_parties_of(owed) and 2 * shared[line] >= min(words.size, word_count)
    if could_be and (best is not some((_, most)) or shared[line] > most) {
      best = (line, shared[line])
    }
  }

  best
}
