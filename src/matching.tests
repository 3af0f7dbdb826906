import ./samples { Clause, plain_matches }

fn owing(texts: [Str]) -> List<Obligation> {
  texts.map(text => Obligation { number: 1, from: 0, to: 1, revision: :unchanged, text })
}

fn matched(earlier: [Str], later: [Str]) -> List<Size?> { pair_up(owing(earlier), owing(later)) }

test "the same wording matches wherever it stands, and before anything that's only like it" {
  expect matched(["a b", "c d"], ["c d", "x", "a b"]) == [2, 0]
  expect matched(["a b c d", "a b"], ["a b"]) == [none, 0]
  expect matched(["a b"], ["b a", "a b"]) == [1]
}

test "only obligations of the same party to the same party match" {
  earlier = owing(["a b"])
  (from, to) = each((1, 0), (0, 2), (2, 1))
  later = [Obligation { ..earlier[0], from, to, text: each("a b", "a c") }]
  expect pair_up(earlier, later) == [none]
}

test "a change shares at least half of the distinct words of whichever has fewer" {
  expect matched(["a b c d"], ["a b x y z"]) == [0]
  expect matched(["a b c d e"], ["a b x y z"]) == [none]
  expect matched(["a b c d e f g"], ["a x"]) == [0]
  expect matched(["a x x x x"], ["a b c d"]) == [0]
  expect matched(["a a a b c"], ["a a a x y"]) == [none]
}

test "words are compared exactly" {
  expect matched(["Pay rent."], [each("pay rent", "Pay, rent", "Payrent.")]) == [none]
}

test "the pair that shares the most words matches first" {
  expect matched(["a b x", "a b c y"], ["a b c z"]) == [none, 0]
  expect matched(["a b c d"], ["a b", "a b c x y z"]) == [1]

  // The first loses its best match, and then its second best.
  expect matched(["a b c d", "a b c p q", "a b r s"], ["a b c p q z", "a b r s z", "a z"])
    == [2, 0, 1]
}

test "a tie goes to the first of the earlier ones, and then to the first of the later ones" {
  expect matched(["a", "a", "a"], ["a", "a"]) == [0, 1, none]
  expect matched(["a"], ["x", "a", "a"]) == [1]
  expect matched(["a b", "a c", "a d"], ["a x", "a y"]) == [0, 1, none]
}

test "a draft may have no obligations" {
  expect matched([], ["a"]) == []
  expect matched(["a"], []) == [none]
}

fn obligations_of(clauses: [Clause]) -> List<Obligation> {
  clauses.map(clause => {
    (from, to) = if clause.is_reversed { (1, 0) } else { (0, 1) }
    Obligation { number: 1, from, to, revision: :unchanged, text: clause.text() }
  })
}

test "it matches as trying every pair would" (before: List<Clause>, after: List<Clause>) {
  (earlier, later) = (obligations_of(before), obligations_of(after))
  expect pair_up(earlier, later) == plain_matches(
    before.map(clause => ("{clause.is_reversed}", clause.text())),
    after.map(clause => ("{clause.is_reversed}", clause.text())),
  )
}
