// Follows a deal through its drafts, and works out what the newest one changed.
import ./braille
import ./deals { Changes, Deal, Obligation }
import ./keys { Key }
import ./matching
import ./rosters { Roster }

// The obligations are those to be drawn, by number. They name parties by position in the roster.
pub type History {
  pub readonly roster: Roster,
  pub readonly obligations: List<Obligation>,
  pub readonly numbers_used: Size,
  title: Text?,
  has_previous: Bool = false,
  previous_title: Text? = none,
}

// The oldest draft keeps its own numbers and revision marks.
pub fn History.new(oldest: Deal, table: braille.Table) -> History {
  roster = Roster.new(table).after(oldest.parties)
  obligations = on_roster(oldest, roster)
  History { roster, obligations, numbers_used: obligations.size, title: oldest.title }
}

// Returns the history after one more draft, whose own numbers and revisions are ignored.
pub fn History.after(self, draft: Deal) -> History {
  roster = @roster.after(draft.parties)
  earlier = @obligations.filter(owed => owed.revision != :removed)
  var numbers_used = @numbers_used
  obligations = compare(earlier, on_roster(draft, roster), edit numbers_used)
  History {
    roster,
    obligations,
    numbers_used,
    title: draft.title,
    has_previous: true,
    previous_title: @title,
  }
}

fn on_roster(draft: Deal, roster: Roster) -> List<Obligation> {
  positions = draft.parties.map(name => roster.position_of(name))
  draft.obligations.map(owed => {
    Obligation { ..owed, from: positions[owed.from], to: positions[owed.to] }
  })
}

// Returns what became of each earlier obligation, and then the later ones that are new.
fn compare(
  earlier: [Obligation],
  later: [Obligation],
  edit numbers_used: Size,
) -> List<Obligation> {
  matches = matching.pair_up(earlier, later)
  var found = List<Obligation>(), unmatched: List<Obligation?> = later.map(owed => some(owed))
  for at, owed in earlier {
    successor = if matches[at] is some(line) { unmatched[line].take() } else { none }
    found.push(revised(owed, successor))
  }

  for left in unmatched {
    owed = left else continue
    numbers_used += 1
    found.push(Obligation { ..owed, number: numbers_used, revision: :added, was: none })
  }

  found
}

// The wording decides the revision, so a bad guess at a match can't hide a difference.
fn revised(owed: Obligation, successor: Obligation?) -> Obligation {
  text = successor?.text else return Obligation { ..owed, revision: :removed, was: none }
  if text == owed.text {
    return Obligation { ..owed, revision: :unchanged, was: none }
  }

  Obligation { ..owed, revision: :changed, text, was: owed.text }
}

// Returns the positions in the roster of the parties that are drawn.
fn History.shown(self) -> List<Size> {
  var found = List<Size>()
  for at, party in @roster.parties {
    if party.is_in_newest or party.is_in_previous { found.push(at) }
  }

  found
}

// What's drawn: the newest draft, and whatever it dropped from the one just before.
pub fn History.deal(self) -> Deal {
  shown = @shown()
  var places = Map<Size, Size>()
  for place, at in shown { places[at] = place }

  parties = shown.map(at => @roster.parties[at])
  Deal {
    title: @title,
    parties: parties.map(party => party.name),
    obligations: @obligations.map(owed => {
      Obligation { ..owed, from: places[owed.from], to: places[owed.to] }
    }),
    changes: if @has_previous { changes_among(parties, since: @previous_title) } else { none },
  }
}

fn changes_among(parties: [rosters.Party], since: Text?) -> Changes {
  var changes = Changes { since }
  for place, party in parties {
    if not party.is_in_previous { changes.parties_added.push(place) }
    if not party.is_in_newest { changes.parties_removed.push(place) }
  }

  changes
}

// The key of each party in `deal()`.
pub fn History.party_keys(self) -> List<Key> { @shown().map(at => @roster.party_keys[at]) }
