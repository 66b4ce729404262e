import ./model

test "every server ends as the model says" (
  sketches: model.Sketches,
  ring: model.Pick,
  seed: u64,
  max_delay: Delay,
  restarts: u8,
) {
  roster = model.roster_with_one_core(sketches, ring)
  findings = run(Community.of(roster), Conditions { seed, max_delay, restarts }).findings
  expect findings.size == sketches.size
  expect findings.sum(finding => finding.restarts) == restarts
  for id, finding in findings {
    expect finding.found == model.reachable(roster, id)
    expect (finding.standing == :core) == model.is_in_core(roster, id)
    expect finding.decision.baseline == model.winner(roster)
  }
}

const triangle = "a proposes x knows b\nb proposes y knows c\nc proposes z knows a"

test "a seed repeats a run, and another seed changes it" {
  community = Community.of(Roster.parse(triangle))
  outcome = run(community, Conditions { seed: 1, max_delay: 100, restarts: 9 })
  expect run(community, Conditions { seed: 1, max_delay: 100, restarts: 9 }) == outcome
  expect run(community, Conditions { seed: 2, max_delay: 100, restarts: 9 }) != outcome
}

test "a server that's down loses the messages that reach it" {
  community = Community.of(Roster.parse(triangle))
  expect run(community, Conditions { seed: 1, max_delay: 100, restarts: 0 }).messages_lost == 0
  expect run(community, Conditions { seed: 1, max_delay: 100, restarts: 20 }).messages_lost > 0
}
