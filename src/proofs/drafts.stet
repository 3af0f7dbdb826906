// The lemmas about drafts, and the terms that only proofs use. The terms in the claims of
// drafts.stet stay there.
part of drafts

// The party that a draft renames is drawn with its old key and both of its names. The legend's own
// claim takes them from there to the key.
pub proof fn renamed_party_has_both_names(history: History, draft: Draft, line: Size, at: Size) {
  require deals.give_distinct_names(draft.renamings)
  require line < draft.renamings.size, at < history.roster.parties.size
  require rosters.renames(draft.renamings[line], history.roster.parties[at])

  spec earlier = history.roster.parties[at]
  spec new_name = draft.renamings[line].new_name
  claim if history.after(draft) returns next {
    next.shown().find(at) is some(place)
      and next.party_keys()[place] == history.roster.party_keys[at]
      and if next.deal() returns deal { has_both_names(deal, place, earlier, new_name) }
  }

  if history.after(draft) returns next {
    prove next.roster.parties[at].is_renamed(earlier, new_name)
  }
}

// A change of case alone leaves no old name.
spec fn has_both_names(deal: Deal, party: Size, earlier: rosters.Party, new_name: Str) -> Bool {
  name = deal.parties.get(party) else return false
  unicode.name_key(name) == unicode.name_key(new_name)
    and if earlier.is_named(new_name) {
      deal.old_name(party) is none
    } else {
      deal.old_name(party) == earlier.name
    }
}

// The rest is why a comparison marks nothing that both drafts say. Matching misses no copy, so no
// wording is both lost and new.

// How many of the later draft's lines say this, of those that haven't been matched yet.
spec fn times_left(lines: [Obligation?], from: Size, to: Size, text: Text) -> Int {
  lines.count(left => left is some(owed) and says(owed, from, to, text))
}

// If it's marked changed or added, its line isn't the one that matched an earlier one word for
// word.
spec fn spares_copies(
  now: Obligation,
  matches: [Size?],
  earlier: [Obligation],
  later: [Obligation],
) -> Bool {
  now.revision is :unchanged | :removed or any line, owed in later {
    matching.are_alike(owed, now) and not matching.is_copy(line, matches, earlier, later)
  }
}

// No wording is shown as gone in one place and as new in another.
spec fn marks_no_copy(found: [Obligation], earlier: [Obligation]) -> Bool {
  found.size >= earlier.size and every at, owed in earlier {
    found[at].revision == :unchanged or every now in found {
      now.revision is :unchanged | :removed or not matching.are_alike(owed, now)
    }
  }
}

// Counts the first `size` that were found. With these parties and wording, either every earlier
// obligation is unchanged, or every later one is.
proof fn count_unchanged(
  found: [Obligation],
  earlier: [Obligation],
  size: Int,
  from: Size,
  to: Size,
  text: Text,
) {
  require marks_no_copy(found, earlier), 0 <= size <= found.size
  require every at, now in found {
    if at < earlier.size { accounts_for(now, earlier[at]) } else { now.revision == :added }
  }

  spec unchanged = times_unchanged(found[..size], from, to, text)
  spec before = times_written(earlier[..min(size, earlier.size)], from, to, text)
  spec after = times_owed(found[..size], from, to, text)
  spec has_lost = any at, owed in earlier {
    says(owed, from, to, text) and found[at].revision != :unchanged
  }

  claim unchanged <= before and unchanged <= after
  claim unchanged == if has_lost { after } else { before }

  if size > 0 { count_unchanged(found, earlier, size - 1, from, to, text) }
}
