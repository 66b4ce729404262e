import sim
import ./model

fn start(roster: Roster, me: Id) -> Discovery {
  Discovery.new(proof_only(roster), me, roster.listings[me].contacts)
}

test "each stranger is asked once, and a list that wasn't asked for is ignored" {
  roster = Roster.parse("a proposes x knows b\nb proposes x knows a b c c\nc proposes x knows b")
  var discovery = start(roster, 0)
  expect discovery.learn(2, [1]) == []
  expect discovery.learn(1, [0, 1, 2, 2]) == [2]
  expect discovery.learn(1, [0, 1, 2, 2]) == []
  expect not discovery.is_complete()
  expect discovery.learn(2, [1]) == []
  expect discovery.is_complete() and discovery.standing() == :core
}

test "a server that knows nobody is a core by itself" {
  expect start(Roster.parse("a proposes x"), 0).standing() == :core
}

test "a server on a loop of contacts is outside if the loop leads on to another" {
  roster = Roster.parse("a proposes x knows b\nb proposes x knows a c\nc proposes x")
  var discovery = start(roster, 0)
  _ = discovery.learn(1, [0, 2])
  _ = discovery.learn(2, [])
  expect discovery.standing() == :outside(2)
}

test "matches the model, in whatever order the lists come" (sketches: model.Sketches) {
  listings = model.listings_of(sketches)
  roster = model.roster_of(listings)
  for me in 0..sketches.size {
    var discovery = start(roster, me)
    while not discovery.is_complete() {
      server = discovery.unanswered.key_at(Sim.below(discovery.unanswered.size))
      _ = discovery.learn(server, roster.listings[server].contacts)
    }

    expect discovery.found() == model.reachable(listings, me)
    expect (discovery.standing() == :core) == model.is_in_core(listings, me)
  }
}
