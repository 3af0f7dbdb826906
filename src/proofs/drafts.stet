// Why a comparison marks nothing that both drafts say. Matching misses no copy, so no wording is
// both lost and new.
part of drafts

// If it's marked changed or added, its line isn't the one that matched an earlier one word for
// word.
spec fn spares_copies(
  now: Obligation,
  matches: [Size?],
  earlier: [Obligation],
  later: [Obligation],
) -> Bool {
  now.revision is :unchanged | :removed or any line, owed in later {
    matching.are_alike(owed, now) and not matching.is_copy(line, matches, earlier, later)
  }
}

// No wording is shown as gone in one place and as new in another.
spec fn marks_no_copy(found: [Obligation], earlier: [Obligation]) -> Bool {
  found.size >= earlier.size and every at, owed in earlier {
    found[at].revision == :unchanged or every now in found {
      now.revision is :unchanged | :removed or not matching.are_alike(owed, now)
    }
  }
}

// Counts the first `size` that were found. With these parties and wording, either every earlier
// obligation is unchanged, or every later one is.
proof fn count_unchanged(
  found: [Obligation],
  earlier: [Obligation],
  size: Int,
  from: Size,
  to: Size,
  text: Text,
) {
  require marks_no_copy(found, earlier), 0 <= size <= found.size
  require every at, now in found {
    if at < earlier.size { accounts_for(now, earlier[at]) } else { now.revision == :added }
  }

  spec unchanged = times_unchanged(found[..size], from, to, text)
  spec before = times_written(earlier[..min(size, earlier.size)], from, to, text)
  spec after = times_owed(found[..size], from, to, text)
  spec has_lost = any at, owed in earlier {
    says(owed, from, to, text) and found[at].revision != :unchanged
  }

  claim unchanged <= before and unchanged <= after
  claim unchanged == if has_lost { after } else { before }

  if size > 0 { count_unchanged(found, earlier, size - 1, from, to, text) }
}
