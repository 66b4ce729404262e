// An election among servers on a ring who propose these words, as the first of them sees it.
fn election_of(proposals: Str) -> Election {
  words = proposals.words().list()
  var text = ""
  for id, word in words {
    text.add("s{id} proposes {word} knows s{(id + 1) % words.size}\n")
  }

  Election.new(
    proof_only(Roster.parse(text)),
    0,
    first(words[0]),
    List.filled_by(words.size, id => Id(id)),
  )
}

fn first(baseline: Str) -> Vote { Vote { round: :first, baseline } }
fn runoff(baseline: Str) -> Vote { Vote { round: :runoff, baseline } }

test "a majority decides without waiting for the rest" {
  var election = election_of("x y y")
  expect election.count(1, first("y")) is none
  expect election.count(2, first("y"))
    == Majority { round: :first, baseline: "y", count: 2, core_size: 3 }
  expect election.own_vote(:runoff) is none
}

test "a last vote for the loser doesn't start a runoff" {
  var election = election_of("x y y")
  for voter in [1, 2] { _ = election.count(voter, first("y")) }
  expect election.count(0, first("x")) is none
  expect election.round() == :first and election.own_vote(:runoff) is none
}

test "a tie goes to a runoff, which needs a majority too" {
  var election = election_of("y y x x")
  for voter, baseline in ["y", "y", "x", "x"] {
    expect election.round() == :first
    expect election.count(voter, first(baseline)) is none
  }

  expect election.round() == :runoff and election.yet_to_vote() == [0, 1, 2, 3]
  expect election.own_vote(:first) == first("y") and election.own_vote(:runoff) == runoff("x")
  expect election.count(0, runoff("x")) is none and election.count(1, runoff("x")) is none
  expect election.count(2, first("x")) is none  // It's a late copy from the first round.
  expect election.count(3, runoff("x"))
    == Majority { round: :runoff, baseline: "x", count: 3, core_size: 4 }
}

// A vote in the first round, from a member that can also run one other baseline.
fn first_or(baseline: Str, fallback: Str) -> Vote {
  Vote { round: :first, baseline, fallbacks: [fallback] }
}

test "a majority stands, though the last vote shows that more can run the loser" {
  var election = election_of("x y y")
  for voter in [1, 2] { _ = election.count(voter, first_or("y", "x")) }
  expect election.count(0, first("x")) is none
  expect election.round() == :first and election.own_vote(:runoff) is none
}

test "the runoff uses the fallbacks that were heard, once for each member" {
  var election = election_of("x y z")
  for _ in 0..3 { _ = election.count(1, first_or("y", "z")) }
  _ = election.count(7, first_or("x", "z"))  // It isn't a member.
  _ = election.count(2, first_or("z", "y"))
  _ = election.count(0, first("x"))
  expect election.own_vote(:runoff) == runoff("y")
}

test "after a restart, a late runoff vote isn't counted in the first round" {
  var election = election_of("x y")
  expect election.count(1, runoff("x")) is none
  expect election.count(0, first("x")) is none
  expect election.yet_to_vote() == [1]
}
