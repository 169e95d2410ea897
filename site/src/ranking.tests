import ./helpers { names, scoring }

const field: List<Candidate> = [
  scoring(69, "gecko", [:rising, :night]),
  scoring(70, "owl", [:falling, :night]),
  scoring(90, "frog", [:level, :night]),
  scoring(96, "gibbon", [:rising, :dawn]),
  scoring(90, "stranger", []),
]

fn ranks(heard: [Clue]) -> List<Int> { likely(field, heard).map(it => it.rank(field, heard)) }

test "close callers are listed best first, and those that tie share a rank" {
  expect names(likely(field, [])) == ["gibbon", "frog", "stranger", "owl"]
  expect ranks([]) == [1, 2, 2, 4]
  expect names(distant(field)) == ["gecko"]
}

test "an answer rules out those it doesn't suit, but not one whose guide left it blank" {
  expect names(likely(field, [:rising])) == ["gibbon", "stranger"]
  expect names(ruled_out(field, [:rising])) == ["frog", "owl"]
  expect ranks([:rising]) == [1, 2]
}

test "an unusual hour lowers a caller, and keeps even one that was barely close" {
  expect names(likely(field, [:night])) == ["frog", "stranger", "gibbon", "owl"]
  expect names(leaders(field, [:night])) == ["frog", "stranger"]
  expect names(likely(field, [:dusk])) == ["stranger", "gibbon", "frog", "owl"]
  expect ruled_out(field, [:dusk]).is_empty()
}

test "an empty key has no leaders" {
  expect leaders([], [:dawn]).is_empty() and likely([], []).is_empty()
}
