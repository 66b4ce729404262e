import ./model

test "every server ends as the model says" (
  sketches: model.Sketches,
  ring: model.Pick,
  conditions: Conditions,
) {
  roster = model.roster_with_one_core(sketches, ring)
  findings = run(Community.of(roster), conditions).findings
  expect findings.size == sketches.size
  for id, finding in findings {
    expect finding.found == model.reachable(roster, id)
    expect (finding.standing == :core) == model.is_in_core(roster, id)
    expect finding.decision.baseline == model.winner(roster)
  }
}

const triangle = "a proposes x knows b\nb proposes y knows c\nc proposes z knows a"

test "a seed repeats a run, and another seed changes it" {
  community = Community.of(Roster.parse(triangle))
  outcome = run(community, Conditions { seed: 1, max_delay: 100 })
  expect run(community, Conditions { seed: 1, max_delay: 100 }) == outcome
  expect run(community, Conditions { seed: 2, max_delay: 100 }) != outcome
}
