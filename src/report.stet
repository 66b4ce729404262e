// Puts a run into words.
import ./community { Community }
import ./discovery { Standing }
import ./election { Round, Vote }
import ./message { Envelope, Message }
import ./node { Basis }
import ./offer { Baseline }
import ./roster { Id, Roster }
import ./runoff { Tally }
import ./simulation { Finding, Happening, Outcome }

// The name of each of these servers, with commas between them.
spec fn name_list(roster: Roster, ids: [Id]) -> [u8] {
  ids.map(id => if id < roster.listings.size { roster.listings[id].name } else { "" }).join(", ")
}

fn names_text(roster: Roster, ids: [Id]) -> Text {
  claim result.bytes == name_list(roster, ids)

  ids.map(id => roster.name(id)).join(", ")
}

// Each of these names that's a server's, once, and in the roster's order.
pub fn names_among(roster: Roster, names: [Text]) -> List<Text> {
  claim result == roster.listings.map(listing => listing.name).filter(name => names.has(name))

  wanted = Set.of(names)
  roster.listings.filter(listing => wanted.has(listing.name)).map(listing => listing.name)
}

// The text has each core's names, in a pair of braces of their own.
pub spec fn names_each_core(text: Text, roster: Roster, cores: [List<Id>]) -> Bool {
  every core in cores {
    text.bytes.contains("\{".bytes + name_list(roster, core) + "}".bytes)
  }
}

pub fn rejection_text(roster: Roster, cores: [List<Id>]) -> Text {
  claim names_each_core(result, roster, cores)

  named = cores.map(core => "\{{names_text(roster, core)}}").join(" and ")
  "the contact lists produce {cores.size} separate cores: {named}"
}

// A paragraph for each server, and then the result.
pub fn outcome_text(community: Community, outcome: Outcome, left_out: [Text]) -> Text {
  var text = ""
  for id, finding in outcome.findings { text.add(finding_text(community.roster, id, finding)) }
  text.add(
    "Messages: {outcome.messages_sent} sent, {outcome.messages_lost} lost to a server that was down\n"
  )
  if not left_out.is_empty() { text.add("Left out: {left_out.join(", ")}\n") }
  text.add("Core: {names_text(community.roster, community.core)}\n")
  tally = Tally.of(community.core.map(id => community.roster.listings[id].offer))
  text.add("Proposals in the core: {proposals_text(tally)}\n")

  // Any finding would do, since `simulation.run` is proved to give every server the same choice.
  // There's always a first, since a roster is never empty.
  choice = outcome.findings[0].decision.baseline
  if community.roster.listings.any(listing => not listing.offer.fallbacks.is_empty()) {
    text.add("Can run in the core: {able_to_run_text(tally)}\n")
    text.add("Can't run the choice: {unable_to_run_text(community.roster, choice)}\n")
  }

  text.add("Choice: {choice}\n")
  text
}

fn finding_text(roster: Roster, id: Id, finding: Finding) -> Text {
  others = finding.found.filter(other => other != id)
  found = if others.is_empty() { "no other server" } else { names_text(roster, others) }
  basis = basis_text(roster, finding.decision.basis)
  var text = "{roster.name(id)} {standing_text(roster, finding.standing)}\n"
  text.add("  found {found}\n")
  text.add("  chose {finding.decision.baseline} at {finding.decided_at} ms, {basis}\n")
  if finding.restarts > 0 {
    text.add("  restarted {finding.restarts.with_noun("time")}\n")
  }

  text + "\n"
}

fn standing_text(roster: Roster, standing: Standing) -> Text {
  match standing {
    :core => "is in the core"
    :outside(other) => "is outside the core: it reaches {roster.name(other)}, which can't reach it"
  }
}

fn basis_text(roster: Roster, basis: Basis) -> Text {
  match basis {
    :counted(majority) =>
      "on {majority.count} of {majority.core_size} votes in {round_text(majority.round)}"
    :told_by(other) => "as told by {roster.name(other)}"
  }
}

table round_text(round: Round) -> Str {
  :first  => "the first round"
  :runoff => "the runoff"
}

fn proposals_text(tally: Tally) -> Text {
  tally.proposals().map(baseline => "{baseline} ({tally.proposers_of(baseline)})").join(", ")
}

fn able_to_run_text(tally: Tally) -> Text {
  tally.ranked()
    .map(baseline => {
      hint = if tally.proposers_of(baseline) == 0 { ", not proposed" } else { "" }
      "{baseline} ({tally.able_to_run(baseline)}{hint})"
    })
    .join(", ")
}

fn unable_to_run_text(roster: Roster, choice: Baseline) -> Text {
  // It names just the servers that have the choice neither as a proposal nor as a fallback.
  spec unable = range_list(0, roster.listings.size)
    .filter(id => not roster.listings[id].offer.baselines().has(choice))
  claim if unable.size == 0 {
    result == "no server"
  } else {
    result.bytes == name_list(roster, unable)
  }

  ids = unable_to_run(roster, choice)
  if ids.is_empty() { "no server" } else { names_text(roster, ids) }
}

// The servers that can't run this baseline, in the roster's order.
fn unable_to_run(roster: Roster, baseline: Baseline) -> List<Id> {
  claim result == range_list(0, roster.listings.size)
    .filter(id => not roster.listings[id].offer.baselines().has(baseline))

  var unable = List<Id>()
  for id, listing in roster.listings {
    if not listing.offer.can_run(baseline) { unable.push(id) }
  }

  unable
}

pub fn trace_line(roster: Roster, time: Int, happening: Happening) -> Text {
  what = match happening {
    :delivered(envelope) => envelope_text(roster, envelope)
    :lost(envelope) => "{envelope_text(roster, envelope)} (lost)"
    :went_down(id) => "{roster.name(id)} goes down"
    :came_back(id) => "{roster.name(id)} comes back"
  }

  "{time} ms".pad_start(9) + "  " + what
}

fn envelope_text(roster: Roster, envelope: Envelope) -> Text {
  said = message_text(roster, envelope.message)
  "{roster.name(envelope.sender)} -> {roster.name(envelope.receiver)}: {said}"
}

fn message_text(roster: Roster, message: Message) -> Text {
  match message {
    :ask_contacts => "who do you know?"
    :contacts([]) => "I know nobody"
    :contacts(contacts) => "I know {names_text(roster, contacts)}"
    :ask_vote(round) => "what's your vote in {round_text(round)}?"
    :vote(vote) => vote_text(vote)
    :ask_choice => "what was chosen?"
    :choice(baseline) => "{baseline} was chosen"
  }
}

fn vote_text(vote: Vote) -> Text {
  text = "I vote for {vote.baseline} in {round_text(vote.round)}"
  if vote.fallbacks.is_empty() {
    text
  } else {
    "{text}, and can also run {vote.fallbacks.join(", ")}"
  }
}
