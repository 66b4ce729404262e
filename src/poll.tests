// Members 0, 1, 2 and so on vote for these words, and those with a `-` haven't voted.
fn poll_of(votes: Str) -> Poll {
  words = votes.words().list()
  var poll = Poll.new(List.filled_by(words.size, seat => Id(seat)))
  for voter, word in words {
    if word != "-" { poll.record(voter, word) }
  }

  poll
}

fn x_has_majority(votes: Str) -> Bool { poll_of(votes).has_majority("x") }

test x_has_majority {
  "x"         => true
  "x -"       => false
  "x x -"     => true
  "x x y y"   => false
  "x x - - -" => false
  "x y x - x" => true
}

fn is_split(votes: Str) -> Bool { poll_of(votes).is_split() }

test is_split {
  "x"       => false
  "x y"     => true
  "x y -"   => false
  "x y y"   => false
  "x x y z" => true
}

test "a member's vote counts once, and a stranger's never" {
  var poll = Poll.new([2, 4, 6])
  for voter in [4, 4, 0, 3, 7] { poll.record(voter, "x") }
  poll.record(4, "y")
  expect poll.support("x") == 1 and poll.support("y") == 0
  expect poll.yet_to_vote() == [2, 6] and not poll.is_complete()
}
