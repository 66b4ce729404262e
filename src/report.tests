import ./election { Vote }
import ./model
import ./roster { Listing }
import ./simulation { Conditions }

// A member decides on the very vote that makes a majority, so the model knows the count.
fn expected_basis(listings: [Listing], basis: Basis) -> Text {
  if basis is :told_by(other) { return "as told by s{other}" }
  (core, winner) = (model.cores(listings)[0], model.winner(listings))
  needed = core.size / 2 + 1
  is_split = core.count(id => listings[id].offer.proposal == winner) < needed
  round = if is_split { "the runoff" } else { "the first round" }
  "on {needed} of {core.size} votes in {round}"
}

// It takes only what depends on chance from the finding, and the rest from the model.
fn expected_paragraph(listings: [Listing], id: Id, finding: Finding) -> List<Text> {
  found = model.reachable(listings, id).filter(other => other != id)
  basis = expected_basis(listings, finding.decision.basis)
  var lines: List<Text> = [
    match found.first_where(other => not model.reachable(listings, other).has(id)) {
      none => "s{id} is in the core"
      some(other) => "s{id} is outside the core: it reaches s{other}, which can't reach it"
    },
    if found.is_empty() {
      "  found no other server"
    } else {
      "  found {model.names(listings, found, ", ")}"
    },
    "  chose {model.winner(listings)} at {finding.decided_at} ms, {basis}",
  ]

  if finding.restarts == 1 { lines.push("  restarted 1 time") }
  if finding.restarts > 1 { lines.push("  restarted {finding.restarts} times") }
  lines + [""]
}

fn expected_proposals(listings: [Listing], core: [Id]) -> Text {
  var ranked = List<Text>()
  for count in reverse 1..=core.size {
    for proposal in model.Mod.all {
      if core.count(id => listings[id].offer.proposal == proposal.name) == count {
        ranked.push("{proposal.name} ({count})")
      }
    }
  }

  ranked.join(", ")
}

// The two lines that a roster without fallbacks doesn't get.
fn expected_fallback_lines(listings: [Listing]) -> List<Text> {
  if listings == model.without_fallbacks(listings) { return [] }
  scores = model.scores(listings).map(score => match score.proposers {
    0 => "{score.baseline} ({score.able}, not proposed)"
    else => "{score.baseline} ({score.able})"
  })

  unable = listings.filter(listing => not model.can_run(listing, model.winner(listings)))
  names = if unable.is_empty() {
    "no server"
  } else {
    unable.map(listing => listing.name).join(", ")
  }

  ["Can run in the core: {scores.join(", ")}", "Can't run the choice: {names}"]
}

test "every line of the report is as the model says" (
  sketches: model.Sketches,
  ring: model.Pick,
  seed: u64,
  restarts: u8,
) {
  drawn = model.listings_with_one_core(sketches, ring)
  listings = each(drawn, model.without_fallbacks(drawn))
  core = model.cores(listings)[0]
  community = Community.of(model.roster_of(listings))
  outcome = simulation.run(community, Conditions { seed, max_delay: 20, restarts }, (_, _) => {})
  var lines = List<Text>()
  for id in 0..listings.size {
    lines += expected_paragraph(listings, id, outcome.findings[id])
  }

  lines += [
    "Messages: {outcome.messages_sent} sent, {outcome.messages_lost} lost to a server that was down",
    "Core: {model.names(listings, core, ", ")}",
    "Proposals in the core: {expected_proposals(listings, core)}",
  ]

  lines += expected_fallback_lines(listings)
  lines.push("Choice: {model.winner(listings)}")

  expect outcome_text(community, outcome, []) == lines.join("\n") + "\n"
}

fn traced(happening: Happening) -> Text {
  roster = Roster.parse("a proposes x\nb proposes x\nc proposes x\nd proposes x")
  trace_line(roster, 42, happening).trim_prefix("    42 ms  ")
}

fn b_to_c(message: Message) -> Envelope { Envelope { sender: 1, receiver: 2, message } }
fn vote_in(round: Round) -> Message { :vote(Vote { round, baseline: "x" }) }

test traced {
  :went_down(1)                               => "b goes down"
  :came_back(2)                               => "c comes back"
  :lost(b_to_c(:ask_contacts))                => "b -> c: who do you know? (lost)"
  :delivered(b_to_c(:contacts([])))           => "b -> c: I know nobody"
  :delivered(b_to_c(:contacts([3, 0, 2, 1]))) => "b -> c: I know d, a, c, b"
  :delivered(b_to_c(:ask_vote(:first)))       => "b -> c: what's your vote in the first round?"
  :delivered(b_to_c(:ask_vote(:runoff)))      => "b -> c: what's your vote in the runoff?"
  :delivered(b_to_c(vote_in(:first)))         => "b -> c: I vote for x in the first round"
  :delivered(b_to_c(vote_in(:runoff)))        => "b -> c: I vote for x in the runoff"
  :delivered(b_to_c(:ask_choice))             => "b -> c: what was chosen?"
  :delivered(b_to_c(:choice("x")))            => "b -> c: x was chosen"
}

test "a vote is traced with its fallbacks as they were written" {
  vote = Vote { round: :first, baseline: "x", fallbacks: ["z", "x", "y", "z"] }
  expect traced(:delivered(b_to_c(:vote(vote))))
    == "b -> c: I vote for x in the first round, and can also run z, x, y, z"
}
