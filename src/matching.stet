// Works out which of an earlier draft's obligations became which of a later one's.
import ./deals { Obligation }

// An obligation only matches one of the same party to the same party.
pub spec fn keep_parties(matches: [Size?], earlier: [Obligation], later: [Obligation]) -> Bool {
  matches.size <= earlier.size and every at, found in matches {
    if found is some(line) {
      line < later.size and later[line].has_parties_of(earlier[at])
    } else {
      true
    }
  }
}

// Returns the position in `later` of each earlier obligation's match. Both lists have to name
// parties by the same positions. Ties go to whichever comes first in `earlier`, and then in
// `later`.
pub fn pair_up(earlier: [Obligation], later: [Obligation]) -> List<Size?> {
  claim result.size == earlier.size and keep_parties(result, earlier, later)

  var matches = match_same_wording(earlier, later)
  match_shared_words(edit matches, earlier, later)
  matches
}

spec fn are_filed(copies: Map<(Size, Size, Text), List<Size>>, later: [Obligation]) -> Bool {
  every key, lines in copies {
    every line in lines {
      line < later.size and later[line].from == key.0 and later[line].to == key.1
    }
  }
}

fn match_same_wording(earlier: [Obligation], later: [Obligation]) -> List<Size?> {
  claim result.size == earlier.size and keep_parties(result, earlier, later)

  // Each list is backward, so that the first of several copies is popped first.
  var copies = Map<(Size, Size, Text), List<Size>>()
  for line, owed in reverse later {
    copies.get_or_insert((owed.from, owed.to, owed.text), []).push(line)
  }

  var matches = List<Size?>()
  for at, owed in earlier {
    invariant are_filed(copies, later)
      and matches.size == at
      and keep_parties(matches, earlier, later)

    matches.push(copies.get_or_insert((owed.from, owed.to, owed.text), []).pop())
  }

  matches
}

// An earlier obligation that shares at most this many words with any later one that's still free.
data Bid { shared: Int, at: Size }

fn goes_first(a: Bid, b: Bid) -> Bool { (-a.shared, a.at) < (-b.shared, b.at) }

// Listing every pair would take gigabytes for thousands of obligations between two parties. So each
// earlier one has a single bid, which is lowered whenever it comes first and proves too high.
fn match_shared_words(edit matches: List<Size?>, earlier: [Obligation], later: [Obligation]) {
  proved require keep_parties(matches, earlier, later)
  claim matches.size == (old matches).size and keep_parties(matches, earlier, later)

  var free = FreeLines.new(later, taken: Set.of(matches.filter_map(line => line)))
  var bids = Heap<Bid>()
  for at, owed in earlier {
    if matches[at] is none {
      bids.push(Bid { shared: distinct_words(owed).size, at }, goes_first)
    }
  }

  while bids.pop(goes_first) is some(bid) {
    (line, shared) = free.closest_to(earlier[bid.at], later) else continue
    if shared < bid.shared {
      bids.push(Bid { shared, at: bid.at }, goes_first)
    } else {
      matches[bid.at] = line
      free.word_counts[line] = none
    }
  }
}

fn distinct_words(owed: Obligation) -> Set<Str> { Set.of(owed.text.words().list()) }

// The later draft's obligations that have no match yet. One that has a match has no word count.
type FreeLines { word_counts: List<Size?>, by_word: Map<(Size, Size, Text), List<Size>> }

fn FreeLines.new(later: [Obligation], taken: Set<Size>) -> FreeLines {
  var free = FreeLines { word_counts: List.filled(later.size, none), by_word: Map() }
  for line, owed in later {
    if taken.has(line) { continue }
    words = distinct_words(owed)
    free.word_counts[line] = words.size
    for word in words {
      free.by_word.get_or_insert((owed.from, owed.to, word), []).push(line)
    }
  }

  free
}

// Of those that could be a change to `owed`, returns the first that shares the most words with it,
// and how many that is.
fn FreeLines.closest_to(self, owed: Obligation, later: [Obligation]) -> (Size, Int)? {
  claim if result is some((line, _)) { line < later.size and later[line].has_parties_of(owed) }

  words = distinct_words(owed)
  var shared = List.filled(later.size, 0)
  for word in words {
    lines = @by_word.get((owed.from, owed.to, word)) else continue
    for line in lines { shared[line] += 1 }
  }

  var best: (Size, Int)? = none
  for line, other in later {
    word_count = @word_counts[line] else continue
    could_be = other.has_parties_of(owed) and 2 * shared[line] >= min(words.size, word_count)
    if could_be and (best is not some((_, most)) or shared[line] > most) {
      best = (line, shared[line])
    }
  }

  best
}
