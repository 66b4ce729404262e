import ./model

fn cores_named(roster: Roster) -> List<List<Id>> {
  community = Community.of(roster) catch separate { return separate.cores }
  [community.core]
}

test "a loop that leads on to another isn't a second core" {
  roster = Roster.parse("a proposes x knows b\nb proposes x knows a c\nc proposes x")
  expect Community.of(roster).core == [2]
}

test "a third core is named too" {
  roster =
    Roster.parse("a proposes x\nb proposes x knows b\nc proposes x knows d\nd proposes x knows c")
  expect Community.of(roster) fails SeparateCores { cores: [[0], [1], [2, 3]] }
}

test "matches the model" (sketches: model.Sketches) {
  listings = model.listings_of(sketches)
  roster = model.roster_of(listings)
  expect cores_named(roster) == model.cores(listings)
}

test "matches the model for every way that four servers can know each other" {
  for links in 0..1 << 12 {
    sketches = List.filled_by(4, server => {
      others = [1, 2, 3].filter(step => (links >> (3 * server + step - 1)) & 1 == 1)
      model.Sketch { proposal: :forge, contacts: others.map(step => model.Pick(server + step)) }
    })

    listings = model.listings_of(sketches)
    roster = model.roster_of(listings)
    expect cores_named(roster) == model.cores(listings)
  }
}
