// Remembers every party of the drafts so far, so that none loses its key or takes another's.
import unicode
import ./braille
import ./deals { Renaming }
import ./keys { Key }
import ./source { Mistake }

pub data Party {
  name: Text,         // As it was last spelled.
  was: Text? = none,  // The previous draft's name for it, if the newest changed more than the case.
  is_in_previous: Bool,
  drafts_missed: Size = 0,  // Since the last one that listed it.
}

pub fn Party.is_in_newest(self) -> Bool { @drafts_missed == 0 }

pub spec fn Party.is_named(self, name: Str) -> Bool {
  unicode.name_key(@name) == unicode.name_key(name)
}

// The parties and their keys are in the order that they first appeared.
pub type Roster {
  pub readonly table: braille.Table,
  pub readonly parties: List<Party> = [],
  pub readonly party_keys: List<Key> = [],
  positions: Map<Text, Size> = Map(),
}
  claim @party_keys.size == @parties.size and keys.are_distinct(@party_keys)
  claim every key in @party_keys {
    2 <= key.cells.size <= keys.longest
      and @table.spells(key.print, key.cells)
      and not keys.feels_like_a_word(key, @table)
  }
  claim are_indexed(@parties, @positions)

// Renaming can leave several parties with one name. It finds the one that was listed most recently,
// and no other of them is in the newest draft.
spec fn are_indexed(parties: [Party], positions: Map<Text, Size>) -> Bool {
  (every at, party in parties {
    positions.get(unicode.name_key(party.name)) is some(found)
      and found < parties.size
      and parties[found].drafts_missed <= party.drafts_missed
      and (found == at or not party.is_in_newest())
  })
    and every id, at in positions {
      at < parties.size and unicode.name_key(parties[at].name) == id
    }
}

// The party has this name, and no other party of the newest draft does.
pub spec fn Roster.is_named(self, at: Size, name: Str) -> Bool {
  at < @parties.size and @parties[at].is_named(name) and every other, party in @parties {
    other == at or not (party.is_in_newest() and party.is_named(name))
  }
}

// Each of these is a party of the newest draft, and is spelled as that draft has it.
pub spec fn are_listed(names: [Text], parties: [Party]) -> Bool {
  every name in names { is_listed(name, names, parties) }
}

spec fn is_listed(name: Str, names: [Text], parties: [Party]) -> Bool {
  any party in parties {
    party.is_in_newest() and names.has(party.name) and party.is_named(name)
  }
}

pub spec fn renames(renaming: Renaming, earlier: Party) -> Bool {
  earlier.is_in_newest() and earlier.is_named(renaming.old_name)
}

// It has the new name, and remembers the earlier one unless only the case differs.
pub spec fn Party.is_renamed(self, earlier: Party, new_name: Str) -> Bool {
  @is_in_newest()
    and @is_named(new_name)
    and if earlier.is_named(new_name) { @was is none } else { @was == earlier.name }
}

// It has the name that a renaming gives it, or else the same one as before.
spec fn Party.follows(self, earlier: Party, renamings: [Renaming]) -> Bool {
  @is_in_previous == earlier.is_in_newest()
    and ((@is_named(earlier.name) and @was is none)
      or any renaming in renamings { renames(renaming, earlier) })
    and every renaming in renamings {
      if renames(renaming, earlier) { @is_renamed(earlier, renaming.new_name) }
    }
}

// The next draft lists the party's name, and none of its renamings has that name on either side.
pub spec fn Party.stays(self, names: [Text], renamings: [Renaming]) -> Bool {
  @is_in_newest() and (any name in names { @is_named(name) }) and every renaming in renamings {
    not @is_named(renaming.old_name) and not @is_named(renaming.new_name)
  }
}

// Nobody joined the list under a name that was already on it.
pub spec fn are_new(parties: [Party], first: Int) -> Bool {
  every at, party in parties {
    at < first or every other in 0..at { not parties[other].is_named(party.name) }
  }
}

// Every earlier party is still in its position, with the same key in the same braille.
pub spec fn Roster.follows(self, earlier: Roster, renamings: [Renaming]) -> Bool {
  identical(@table, earlier.table) and every at, party in earlier.parties {
    at < @parties.size
      and @parties[at].follows(party, renamings)
      and @party_keys[at] == earlier.party_keys[at]
  }
}

pub fn Roster.new(take table: braille.Table) -> Roster { Roster { table } }

// Returns the roster after one more draft, which lists these parties, some of them by renamings.
pub fn Roster.after(self, names: [Text], renamings: [Renaming] = []) -> Roster {
  proved require deals.give_distinct_names(renamings)
  claim if succeeds {
    result.follows(self, renamings) and are_listed(names, result.parties)
  }

  claim if succeeds { are_new(result.parties, @parties.size) }
  claim if succeeds {
    every at, party in @parties {
      if party.stays(names, renamings) { result.parties[at].is_in_newest() }
    }
  }

  claim if succeeds {
    every renaming in renamings {
      any party in @parties { renames(renaming, party) }
    }
  }

  var parties = @renamed_parties(renamings), newcomers = List<Text>()
  var positions = if renamings.is_empty() { copy @positions } else { positions_by_name(parties) }
  for name in names {
    invariant parties.size == @parties.size + newcomers.size and are_indexed(parties, positions)
    invariant every at, party in @parties {
      if party.stays(names, renamings) { positions.get(unicode.name_key(party.name)) == at }
    }

    if positions.get(unicode.name_key(name)) is some(at) {
      parties[at] = Party { ..parties[at], name, drafts_missed: 0 }
    } else {
      positions[unicode.name_key(name)] = parties.size
      parties.push(Party { name, is_in_previous: false })
      newcomers.push(name)
    }
  }

  party_keys = copy @party_keys + keys.invent(newcomers, @table, given: @party_keys)
  Roster { table: copy @table, parties, party_keys, positions }
}

spec fn are_distinct_in_newest(parties: [Party]) -> Bool {
  every i, a in parties {
    every j, b in parties {
      i == j or not (a.is_in_newest() and b.is_in_newest() and a.is_named(b.name))
    }
  }
}

// A party that isn't renamed hasn't been listed yet.
spec fn Party.starts_from(self, earlier: Party, renamings: [Renaming]) -> Bool {
  @follows(earlier, renamings)
    and if @is_in_newest() {
      any renaming in renamings { renames(renaming, earlier) }
    } else {
      @drafts_missed == earlier.drafts_missed + 1
    }
}

// Returns the parties as they stand once the next draft has listed just those that it renames. Old
// names are looked up in the roster as it was, so two parties can swap names.
fn Roster.renamed_parties(self, renamings: [Renaming]) -> List<Party> {
  proved require deals.give_distinct_names(renamings)
  claim if succeeds {
    result.size == @parties.size and are_distinct_in_newest(result)
  }

  claim if succeeds {
    every at, party in @parties { result[at].starts_from(party, renamings) }
  }

  claim if succeeds {
    every renaming in renamings {
      any party in @parties { renames(renaming, party) }
    }
  }

  var parties = @parties.map(party => Party {
    name: party.name,
    is_in_previous: party.is_in_newest(),
    drafts_missed: party.drafts_missed + 1,
  })

  for index, Renaming { line_number, old_name, new_name } in renamings {
    invariant parties.size == @parties.size and are_distinct_in_newest(parties)
    invariant every n, party in @parties { parties[n].starts_from(party, renamings[..index]) }
    invariant every done in renamings[..index] {
      any party in @parties { renames(done, party) }
    }

    at = @position_in_newest(old_name) else fail Mistake {
      line_number,
      message: "{old_name} isn't listed as a party in the draft just before",
    }

    if parties[at].is_in_newest() {
      fail Mistake { line_number, message: "{old_name} is renamed twice" }
    }

    is_same_name = unicode.name_key(old_name) == unicode.name_key(new_name)
    was: Text? = if is_same_name { none } else { @parties[at].name }
    parties[at] = Party { name: new_name, was, is_in_previous: true }
  }

  parties
}

// A name that several parties have goes to the one that was listed most recently.
fn positions_by_name(parties: [Party]) -> Map<Text, Size> {
  proved require are_distinct_in_newest(parties)
  claim are_indexed(parties, result)

  var positions = Map<Text, Size>()
  for at, party in parties {
    invariant are_indexed(parties[..at], positions)

    edit found = positions.get_or_insert(unicode.name_key(party.name), at)
    if party.drafts_missed < parties[found].drafts_missed { found = at }
  }

  positions
}

fn Roster.position_in_newest(self, name: Str) -> Size? {
  at = try @positions.get(unicode.name_key(name))
  if @parties[at].is_in_newest() { at } else { none }
}

// The party has to be on the roster, though its name may be in another case.
pub fn Roster.position_of(self, name: Str) -> Size {
  claim @is_named(result, name)

  @positions[unicode.name_key(name)]
}
