// Follows a deal through its drafts, and works out what the newest one changed.
part proofs/drafts

import unicode
import ./braille
import ./deals { Changes, Deal, Draft, Obligation }
import ./keys { Key }
import ./matching
import ./rosters { Roster }

// The obligations are those to be drawn, by number. They name parties by position in the roster.
pub type History {
  pub readonly roster: Roster,
  pub readonly obligations: List<Obligation>,
  pub readonly numbers_used: Size,
  title: Text?,
  previous: PreviousDraft? = none,  // It's none while there's only one draft.
}
  claim are_numbered(@obligations, @numbers_used)

data PreviousDraft { title: Text? }

// The numbers rise, so no two are the same.
spec fn are_numbered(obligations: [Obligation], highest: Int) -> Bool {
  every i in 0..obligations.size {
    obligations[i].number <= highest
      and every j in 0..i { obligations[j].number < obligations[i].number }
  }
}

// It has the earlier obligation's number and parties, and is either the same word for word, or
// marked with the old wording.
spec fn accounts_for(now: Obligation, earlier: Obligation) -> Bool {
  now.number == earlier.number
    and now.from == earlier.from
    and now.to == earlier.to
    and match now.revision {
      :unchanged | :removed => now.text == earlier.text and now.was is none
      :changed => now.was == earlier.text and now.text != earlier.text
      :added => false
    }
}

// How many of the obligations say this, other than those that were removed.
spec fn times_owed(obligations: [Obligation], from: Size, to: Size, text: Text) -> Int {
  obligations.count(owed => owed.revision != :removed and says(owed, from, to, text))
}

spec fn times_unchanged(obligations: [Obligation], from: Size, to: Size, text: Text) -> Int {
  obligations.count(owed => owed.revision == :unchanged and says(owed, from, to, text))
}

spec fn times_written(lines: [Obligation], from: Size, to: Size, text: Text) -> Int {
  lines.count(owed => says(owed, from, to, text))
}

spec fn says(owed: Obligation, from: Size, to: Size, text: Text) -> Bool {
  owed.from == from and owed.to == to and owed.text == text
}

// The oldest draft keeps its own numbers and revision marks, and has no one to rename.
pub fn History.new(oldest: Draft, table: braille.Table) -> History {
  proved require oldest.is_numbered_in_order()
  claim if succeeds {
    result.title == oldest.title and rosters.are_listed(oldest.parties, result.roster.parties)
  }

  claim if succeeds { identical(result.roster.table, table) }
  claim if succeeds { result.obligations == on_roster(oldest, result.roster) }

  roster = Roster.new(table).after(oldest.parties)
  obligations = on_roster(oldest, roster)
  History { roster, obligations, numbers_used: obligations.size, title: oldest.title }
}

// Returns the history after one more draft, whose own numbers and revisions are ignored.
pub fn History.after(self, draft: Draft) -> History {
  proved require deals.give_distinct_names(draft.renamings)
  claim if succeeds {
    result.roster.follows(@roster, draft.renamings) and result.numbers_used >= @numbers_used
  }

  claim if succeeds {
    result.title == draft.title and rosters.are_listed(draft.parties, result.roster.parties)
  }

  claim if succeeds {
    result.previous is not none and every renaming in draft.renamings {
      any earlier in @roster.parties { rosters.renames(renaming, earlier) }
    }
  }

  // No difference goes untold.
  claim if succeeds {
    every earlier in @obligations {
      earlier.revision == :removed or any now in result.obligations { accounts_for(now, earlier) }
    }
  }

  // No number passes to another obligation.
  claim if succeeds {
    every now in result.obligations {
      if now.revision == :added {
        now.number > @numbers_used
      } else {
        any earlier in @obligations { earlier.revision != :removed and accounts_for(now, earlier) }
      }
    }
  }

  // What isn't marked removed is just what the draft says, as many times as it says it.
  claim if succeeds {
    every from: Size, to: Size, text: Text {
      times_owed(result.obligations, from, to, text)
        == times_written(on_roster(draft, result.roster), from, to, text)
    }
  }

  // What both drafts say is unchanged, as many times as both say it. Parties go by their positions,
  // which a renaming keeps, so a change of name alone marks nothing.
  claim if succeeds {
    every from: Size, to: Size, text: Text {
      times_unchanged(result.obligations, from, to, text) == min(
        times_owed(@obligations, from, to, text),
        times_written(on_roster(draft, result.roster), from, to, text),
      )
    }
  }

  roster = @roster.after(draft.parties, draft.renamings)
  earlier = @obligations.filter(owed => owed.revision != :removed)
  var numbers_used = @numbers_used
  obligations = compare(earlier, on_roster(draft, roster), edit numbers_used)
  History {
    roster,
    obligations,
    numbers_used,
    title: draft.title,
    previous: PreviousDraft { title: @title },
  }
}

// A draft, the roster and a deal each give the same party a position of their own.
spec fn differ_only_in_parties(a: Obligation, b: Obligation) -> Bool {
  a.number == b.number and a.revision == b.revision and a.text == b.text and a.was == b.was
}

fn on_roster(draft: Draft, roster: Roster) -> List<Obligation> {
  claim result.size == draft.obligations.size
  claim every n, owed in draft.obligations {
    differ_only_in_parties(result[n], owed)
      and roster.is_named(result[n].from, draft.parties[owed.from])
      and roster.is_named(result[n].to, draft.parties[owed.to])
  }

  positions = draft.parties.map(name => roster.position_of(name))
  draft.obligations.map(owed => {
    Obligation { ..owed, from: positions[owed.from], to: positions[owed.to] }
  })
}

// Returns what became of each earlier obligation, and then the later ones that are new.
fn compare(
  earlier: [Obligation],
  later: [Obligation],
  edit numbers_used: Size,
) -> List<Obligation> {
  proved require are_numbered(earlier, numbers_used)
  claim numbers_used >= old numbers_used and are_numbered(result, numbers_used)
  claim result.size >= earlier.size and every at, now in result {
    if at < earlier.size {
      accounts_for(now, earlier[at])
    } else {
      now.revision == :added and now.number > old numbers_used
    }
  }

  claim every from: Size, to: Size, text: Text {
    times_owed(result, from, to, text) == times_written(later, from, to, text)
  }

  claim every from: Size, to: Size, text: Text {
    times_unchanged(result, from, to, text)
      == min(times_written(earlier, from, to, text), times_written(later, from, to, text))
  }

  matches = matching.pair_up(earlier, later)
  var found = List<Obligation>(), unmatched: List<Obligation?> = later.map(owed => some(owed))
  for at, owed in earlier {
    invariant found.size == at and every n, now in found { accounts_for(now, earlier[n]) }
    invariant unmatched.size == later.size
      and every line, left in unmatched { left is none or left == later[line] }
    invariant every from: Size, to: Size, text: Text {
      times_owed(found, from, to, text) + times_left(unmatched, from, to, text)
        == times_written(later, from, to, text)
    }

    invariant every line, left in unmatched { (left is none) == matches[..at].has(line) }
    invariant every n, now in found {
      (now.revision == :unchanged) == matching.is_kept(n, matches, earlier, later)
    }

    invariant every now in found { spares_copies(now, matches, earlier, later) }

    successor = if matches[at] is some(line) { unmatched[line].take() } else { none }
    found.push(revised(owed, successor))
  }

  for line, left in unmatched {
    invariant every from: Size, to: Size, text: Text {
      times_owed(found, from, to, text) + times_left(unmatched[line..], from, to, text)
        == times_written(later, from, to, text)
    }

    invariant every now in found { spares_copies(now, matches, earlier, later) }

    owed = left else continue
    numbers_used += 1
    found.push(Obligation { ..owed, number: numbers_used, revision: :added, was: none })
  }

  prove marks_no_copy(found, earlier)
  prove every from: Size, to: Size, text: Text {
    times_unchanged(found, from, to, text)
      == min(times_written(earlier, from, to, text), times_owed(found, from, to, text))
  } by {
    count_unchanged(found, earlier, found.size, from, to, text)
  }

  found
}

// The wording decides the revision, so a bad guess at a match can't hide a difference.
fn revised(owed: Obligation, successor: Obligation?) -> Obligation {
  text = successor?.text else return Obligation { ..owed, revision: :removed, was: none }
  if text == owed.text {
    return Obligation { ..owed, revision: :unchanged, was: none }
  }

  Obligation { ..owed, revision: :changed, text, was: owed.text }
}

// Returns the positions in the roster of the parties that are drawn.
fn History.shown(self) -> List<Size> {
  claim every i in 0..result.size {
    result[i] < @roster.parties.size and every j in 0..i { result[j] < result[i] }
  }

  claim every at, party in @roster.parties {
    result.has(at) == (party.is_in_newest() or party.is_in_previous)
  }

  var found = List<Size>()
  for at, party in @roster.parties {
    if party.is_in_newest() or party.is_in_previous { found.push(at) }
  }

  found
}

// What's drawn: the newest draft, and whatever it dropped from the one just before.
pub fn History.deal(self) -> Deal {
  claim result.title == @title
  claim result.parties == @shown().map(at => @roster.parties[at].name)
  claim if @previous is not none {
    every place, at in @shown() { result.old_name(place) == @roster.parties[at].was }
  }

  claim result.obligations.size == @obligations.size and every n, owed in result.obligations {
    differ_only_in_parties(owed, @obligations[n])
      and @shown().get(owed.from) == @obligations[n].from
      and @shown().get(owed.to) == @obligations[n].to
  }

  shown = @shown()
  var places = Map<Size, Size>()
  for place, at in shown {
    invariant every position, found in places { shown.get(found) == position }

    places[at] = place
  }

  parties = shown.map(at => @roster.parties[at])
  Deal {
    title: @title,
    parties: parties.map(party => party.name),
    obligations: @obligations.map(owed => {
      Obligation { ..owed, from: places[owed.from], to: places[owed.to] }
    }),
    changes: @previous.map(previous => changes_among(parties, since: previous.title)),
  }
}

fn changes_among(parties: [rosters.Party], since: Text?) -> Changes {
  claim every place, party in parties { result.old_names.get(place) == party.was }

  var changes = Changes { since }
  for place, party in parties {
    invariant every done, _ in changes.old_names { done < place }

    if not party.is_in_previous { changes.parties_added.push(place) }
    if not party.is_in_newest() { changes.parties_removed.push(place) }
    if party.was is some(name) { changes.old_names[place] = name }
  }

  changes
}

// The key of each party in `deal()`.
pub fn History.party_keys(self) -> List<Key> {
  claim result.size == @shown().size and keys.are_distinct(result)
  claim every place, at in @shown() { result[place] == @roster.party_keys[at] }

  @shown().map(at => @roster.party_keys[at])
}
