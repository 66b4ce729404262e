// Runs a community's servers on the simulated network, and restarts them at random, until the
// restarts are over and they've all settled.
import random
import ./community { Community }
import ./discovery { Standing, is_right }
import ./election { has_majority, is_split, members_who_can_run }
import ./message { Envelope }
import ./network { Delay, Event, Network, is_possible }
import ./node { Decision, Server, is_sound }
import ./offer { Baseline }
import ./reach { core_members, is_in_core, reachable }
import ./roster { Id, Roster }

pub data Conditions { seed: u64, max_delay: Delay, restarts: u32 }

// Where one server ended up.
pub data Finding {
  found: List<Id>,
  standing: Standing,
  decision: Decision,
  decided_at: Int,
  restarts: Size,
}

pub data Outcome { findings: List<Finding>, messages_sent: Size, messages_lost: Size }

pub type Happening = delivered(Envelope) | lost(Envelope) | went_down(Id) | came_back(Id)

// It passes each thing that happens to `observe`, with the time.
pub fn run(community: Community, conditions: Conditions, observe: fn(Int, Happening)) -> Outcome {
  spec roster = community.roster
  claim result.findings.size == roster.listings.size

  // Each server found just those that it can reach, and is right about whether it's in the core.
  claim every id, finding in result.findings {
    finding.found == reachable(roster, id) and is_right(roster, id, finding.standing)
  }

  // Each chose the winner, and cites only real votes.
  claim every id, finding in result.findings { is_sound(roster, id, finding.decision) }

  // However a winner is defined, no two servers disagree, and a member of the core proposed it.
  claim every one in result.findings {
    every other in result.findings { one.decision.baseline == other.decision.baseline }
  } by {
    election.one_winner(roster, one.decision.baseline, other.decision.baseline)
  }

  claim every finding in result.findings {
    any id in 0..roster.listings.size {
      is_in_core(roster, id) and roster.listings[id].offer.proposal == finding.decision.baseline
    }
  } by {
    election.winner_was_proposed(roster, finding.decision.baseline)
  }

  // Fallbacks never defeat a majority's proposal.
  claim every finding in result.findings {
    every baseline: Baseline {
      if has_majority(roster, baseline) { finding.decision.baseline == baseline }
    }
  } by {
    // A majority's proposal is a winner, and there's only one.
    election.majority_wins(roster, baseline)
    election.one_winner(roster, baseline, finding.decision.baseline)
  }

  // Without a majority, no member's proposal can be run by more members than the choice.
  claim every finding in result.findings {
    every member in core_members(roster) {
      if is_split(roster) {
        members_who_can_run(roster, roster.listings[member].offer.proposal)
          <= members_who_can_run(roster, finding.decision.baseline)
      }
    }
  } by {
    election.winner_suits_the_most(roster, finding.decision.baseline, member)
  }

  // A server that's down sends nothing, since only one that's up can finish a turn.
  claim never uses Network.send except [Simulation.finish_turn]

  var simulation = Simulation.new(community, conditions)
  loop {
    event = simulation.network.next() else panic("there's always another tick")
    if event is :tick and simulation.is_over() { return simulation.outcome() }
    if simulation.handle(event) is some(happening) { observe(simulation.network.now, happening) }
  }
}

// A server, and what the simulator notes about it.
data Host { server: Server, is_up: Bool = true, restarts: Size = 0, decided_at: Int? = none }

spec fn keeps_decisions(before: [Host], after: [Host]) -> Bool {
  after.size == before.size and every id, was in before {
    (was.server.decision is none or after[id].server.decision == was.server.decision)
      and (was.decided_at is none or after[id].decided_at == was.decided_at)
  }
}

type Simulation {
  network: Network,
  hosts: List<Host>,
  crash_rng: random.Rng,
  crashes_left: u32,
  messages_lost: Size = 0,
}
  // A server that's down has forgotten all that was in its memory, and learns nothing.
  claim every host in @hosts { host.is_up or host.server.is_blank() }

  // No step takes back or changes a decision or its time, not even a crash.
  claim every method { keeps_decisions(old @hosts, @hosts) }

  claim @hosts.size == @network.roster.listings.size
  claim every id, host in @hosts {
    host.server.id == id and host.server.roster == @network.roster
  }
  claim every method { @network.roster == old @network.roster }

fn Simulation.new(community: Community, conditions: Conditions) -> Simulation {
  claim result.network.roster == community.roster

  roster: ProofOnly<Roster> = proof_only(community.roster)
  var hosts = List<Host>()
  for id, listing in community.roster.listings {
    hosts.push(Host { server: Server.new(roster, id, listing) })
  }

  var network = Network.new(roster, conditions.max_delay, random.stream(conditions.seed, 0))
  network.schedule(0, :tick)
  crash_rng = random.stream(conditions.seed, 1)
  var simulation = Simulation { network, hosts, crash_rng, crashes_left: conditions.restarts }
  simulation.plan_crash()
  simulation
}

fn Simulation.is_over(self) -> Bool {
  @crashes_left == 0 and @hosts.all(host => host.is_up and host.server.is_settled())
}

fn Simulation.handle(edit self, take event: Event) -> Happening? {
  proved require is_possible(@network.roster, event)

  // A server is down from when it's reported to go down until it's reported to come back.
  claim every id, host in @hosts {
    host.is_up == match result {
      some(:went_down(other)) if other == id => false
      some(:came_back(other)) if other == id => true
      else => (old @hosts)[id].is_up
    }
  }

  match take event {
    :arrival(envelope) if not @hosts[envelope.receiver].is_up => {
      @messages_lost += 1
      :lost(envelope)
    }
    :arrival(envelope) => {
      replies = @hosts[envelope.receiver].server.receive(envelope)
      @finish_turn(envelope.receiver, replies)
      :delivered(envelope)
    }
    :tick => {
      for id in 0..@hosts.size {
        if @hosts[id].is_up { @tick(id) }
      }

      // That's time enough for every question that was just asked to be answered.
      @network.schedule(2 * @network.max_delay + 1, :tick)
      none
    }
    :crash => {
      // A server that's already down can't crash, so then this crash is put off.
      id = @crash_rng.below(@hosts.size)
      was_up = @hosts[id].is_up
      if was_up { @crash(id) }
      @plan_crash()
      if was_up { :went_down(id) } else { none }
    }
    :recovery(id) => {
      @hosts[id].is_up = true
      @tick(id)
      :came_back(id)
    }
  }
}

fn Simulation.crash(edit self, id: Id) {
  edit host = @hosts[id]
  host.server.restart()
  host.is_up = false
  host.restarts += 1
  @crashes_left -= 1
  @network.schedule(@draw_pause(), :recovery(id))
}

fn Simulation.plan_crash(edit self) {
  if @crashes_left > 0 { @network.schedule(@draw_pause(), :crash) }
}

// The time until the next crash, or that a server stays down. Some are short enough for a server to
// get answers to what it asked before it crashed, and some long enough for it to miss a whole
// round.
fn Simulation.draw_pause(edit self) -> Int { @crash_rng.between(1, 4 * @network.max_delay) }

fn Simulation.tick(edit self, id: Id) {
  proved require id < @hosts.size and @hosts[id].is_up

  questions = @hosts[id].server.tick()
  @finish_turn(id, questions)
}

fn Simulation.finish_turn(edit self, id: Id, take envelopes: List<Envelope>) {
  proved require id < @hosts.size and @hosts[id].is_up and @hosts[id].server.may_send(envelopes)

  edit host = @hosts[id]
  if host.decided_at is none and host.server.decision is not none { host.decided_at = @network.now }
  @network.send(envelopes)
}

fn Simulation.outcome(self) -> Outcome {
  Outcome {
    findings: @hosts.map(host => host.finding()),
    messages_sent: @network.messages_sent,
    messages_lost: @messages_lost,
  }
}

fn Host.finding(self) -> Finding {
  claim result.found == reachable(@server.roster, @server.id)
  claim is_right(@server.roster, @server.id, result.standing)
  claim is_sound(@server.roster, @server.id, result.decision)

  (some(standing), some(decision), some(decided_at)) =
    (@server.standing, @server.decision, @decided_at) else panic("the server has settled")
  Finding { found: @server.discovery.found(), standing, decision, decided_at, restarts: @restarts }
}
