// Remembers every party of the drafts so far, so that none loses its key or takes another's.
import unicode
import ./braille
import ./keys { Key }

// The name is as it was last spelled.
pub data Party { name: Text, is_in_previous: Bool, is_in_newest: Bool }

// The parties and their keys are in the order that they first appeared.
pub type Roster {
  pub readonly table: braille.Table,
  pub readonly parties: List<Party> = [],
  pub readonly party_keys: List<Key> = [],
  positions: Map<Text, Size> = Map(),
}
  claim @party_keys.size == @parties.size and keys.are_distinct(@party_keys)
  claim every key in @party_keys {
    2 <= key.cells.size <= keys.longest
      and @table.spells(key.print, key.cells)
      and not keys.feels_like_a_word(key, @table)
  }
  claim are_indexed(@parties, @positions)

// Each party is found by its name, so none is on the roster twice.
spec fn are_indexed(parties: [Party], positions: Map<Text, Size>) -> Bool {
  (every at, party in parties { positions.get(unicode.name_key(party.name)) == at })
    and every id, at in positions {
      at < parties.size and unicode.name_key(parties[at].name) == id
    }
}

pub spec fn Roster.is_named(self, at: Size, name: Str) -> Bool {
  at < @parties.size and unicode.name_key(@parties[at].name) == unicode.name_key(name)
}

// Each of these is a party of the newest draft, and is spelled as that draft has it.
pub spec fn are_listed(names: [Text], parties: [Party]) -> Bool {
  every name in names { is_listed(name, names, parties) }
}

spec fn is_listed(name: Str, names: [Text], parties: [Party]) -> Bool {
  any party in parties {
    party.is_in_newest
      and names.has(party.name)
      and unicode.name_key(party.name) == unicode.name_key(name)
  }
}

// Every earlier party is still in its position, with the same key in the same braille.
pub spec fn Roster.follows(self, earlier: Roster) -> Bool {
  identical(@table, earlier.table) and every at, party in earlier.parties {
    @is_named(at, party.name) and @party_keys[at] == earlier.party_keys[at]
  }
}

pub fn Roster.new(take table: braille.Table) -> Roster { Roster { table } }

// Returns the roster after one more draft, which lists these parties.
pub fn Roster.after(self, names: [Text]) -> Roster {
  claim if succeeds { result.follows(self) and are_listed(names, result.parties) }

  var parties = @parties.map(party => {
    Party { name: party.name, is_in_previous: party.is_in_newest, is_in_newest: false }
  })

  var positions = copy @positions, newcomers = List<Text>()
  for index, name in names {
    invariant every done in names[..index] { is_listed(done, names, parties) }
    invariant parties.size == @parties.size + newcomers.size and are_indexed(parties, positions)
    invariant every at, party in @parties {
      unicode.name_key(parties[at].name) == unicode.name_key(party.name)
    }

    if positions.get(unicode.name_key(name)) is some(at) {
      parties[at] = Party { ..parties[at], name, is_in_newest: true }
    } else {
      positions[unicode.name_key(name)] = parties.size
      parties.push(Party { name, is_in_previous: false, is_in_newest: true })
      newcomers.push(name)
    }
  }

  party_keys = copy @party_keys + keys.invent(newcomers, @table, given: @party_keys)
  Roster { table: copy @table, parties, party_keys, positions }
}

// The party has to be on the roster, though its name may be in another case.
pub fn Roster.position_of(self, name: Str) -> Size {
  claim @is_named(result, name)

  @positions[unicode.name_key(name)]
}
