// Remembers every party of the drafts so far, so that none loses its key or takes another's.
import unicode
import ./braille
import ./keys { Key }

// The name is as it was last spelled.
pub data Party { name: Text, is_in_previous: Bool, is_in_newest: Bool }

// The parties and their keys are in the order that they first appeared.
pub type Roster {
  pub readonly table: braille.Table,
  pub readonly parties: List<Party> = [],
  pub readonly party_keys: List<Key> = [],
  positions: Map<Text, Size> = Map(),
}

pub fn Roster.new(take table: braille.Table) -> Roster { Roster { table } }

// Returns the roster after one more draft, which lists these parties.
pub fn Roster.after(self, names: [Text]) -> Roster {
  var parties = @parties.map(party => {
    Party { name: party.name, is_in_previous: party.is_in_newest, is_in_newest: false }
  })

  var positions = copy @positions, newcomers = List<Text>()
  for name in names {
    if positions.get(unicode.name_key(name)) is some(at) {
      parties[at] = Party { ..parties[at], name, is_in_newest: true }
    } else {
      positions[unicode.name_key(name)] = parties.size
      parties.push(Party { name, is_in_previous: false, is_in_newest: true })
      newcomers.push(name)
    }
  }

  party_keys = copy @party_keys + keys.invent(newcomers, @table, given: @party_keys)
  Roster { table: copy @table, parties, party_keys, positions }
}

// The party has to be on the roster, though its name may be in another case.
pub fn Roster.position_of(self, name: Str) -> Size { @positions[unicode.name_key(name)] }
