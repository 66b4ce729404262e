// Runs a community's servers on the simulated network, until they've all settled.
import random
import ./community { Community }
import ./discovery { Standing, is_right }
import ./election { is_winner }
import ./message { Envelope, are_true }
import ./network { Delay, Event, Network, is_possible }
import ./node { Decision, Server }
import ./reach { is_in_core, reachable }
import ./roster { Id, Roster }

pub data Conditions { seed: u64, max_delay: Delay }

// Where one server ended up.
pub data Finding { found: List<Id>, standing: Standing, decision: Decision, decided_at: Int }

pub data Outcome { findings: List<Finding>, messages_sent: Size }

pub fn run(community: Community, conditions: Conditions) -> Outcome {
  spec roster = community.roster
  claim result.findings.size == roster.listings.size

  // Each server found just those that it can reach, and is right about whether it's in the core.
  claim every id, finding in result.findings {
    finding.found == reachable(roster, id) and is_right(roster, id, finding.standing)
  }

  // Each chose the baseline that the most members of the core proposed.
  claim every finding in result.findings { is_winner(roster, finding.decision.baseline) }

  // However a winner is defined, no two servers disagree, and a member of the core proposed it.
  claim every one in result.findings {
    every other in result.findings { one.decision.baseline == other.decision.baseline }
  } by {
    election.one_winner(roster, one.decision.baseline, other.decision.baseline)
  }

  claim every finding in result.findings {
    any id in 0..roster.listings.size {
      is_in_core(roster, id) and roster.listings[id].proposal == finding.decision.baseline
    }
  } by {
    election.winner_was_proposed(roster, finding.decision.baseline)
  }

  var simulation = Simulation.new(community, conditions)
  loop {
    invariant simulation.network.roster == roster

    event = simulation.network.next() else panic("there's always another tick")
    if event is :tick and simulation.is_over() { return simulation.outcome() }
    simulation.handle(event)
  }
}

// A server, and what the simulator notes about it.
data Host { server: Server, decided_at: Int? = none }

type Simulation { network: Network, hosts: List<Host> }
  claim @hosts.size == @network.roster.listings.size
  claim every id, host in @hosts {
    host.server.id == id and host.server.roster == @network.roster
  }
  claim every method { @network.roster == old @network.roster }

fn Simulation.new(community: Community, conditions: Conditions) -> Simulation {
  claim result.network.roster == community.roster

  roster: ProofOnly<Roster> = proof_only(community.roster)
  var hosts = List<Host>()
  for id, listing in community.roster.listings {
    hosts.push(Host { server: Server.new(roster, id, listing) })
  }

  var network = Network.new(roster, conditions.max_delay, random.new(conditions.seed))
  network.schedule(0, :tick)
  Simulation { network, hosts }
}

fn Simulation.is_over(self) -> Bool { @hosts.all(host => host.server.is_settled()) }

fn Simulation.handle(edit self, event: Event) {
  proved require is_possible(@network.roster, event)

  match event {
    :arrival(envelope) => {
      replies = @hosts[envelope.receiver].server.receive(envelope)
      @finish_turn(envelope.receiver, replies)
    }
    :tick => {
      for id in 0..@hosts.size { @tick(id) }

      // That's time enough for every question that was just asked to be answered.
      @network.schedule(2 * @network.max_delay + 1, :tick)
    }
  }
}

fn Simulation.tick(edit self, id: Id) {
  questions = @hosts[id].server.tick()
  @finish_turn(id, questions)
}

fn Simulation.finish_turn(edit self, id: Id, take envelopes: List<Envelope>) {
  proved require are_true(@network.roster, envelopes)

  edit host = @hosts[id]
  if host.decided_at is none and host.server.decision is not none { host.decided_at = @network.now }
  @network.send(envelopes)
}

fn Simulation.outcome(self) -> Outcome {
  Outcome { findings: @hosts.map(host => host.finding()), messages_sent: @network.messages_sent }
}

fn Host.finding(self) -> Finding {
  claim result.found == reachable(@server.roster, @server.id)
  claim is_right(@server.roster, @server.id, result.standing)
  claim is_winner(@server.roster, result.decision.baseline)

  (some(standing), some(decision), some(decided_at)) =
    (@server.standing, @server.decision, @decided_at) else panic("the server has settled")
  Finding { found: @server.discovery.found(), standing, decision, decided_at }
}
