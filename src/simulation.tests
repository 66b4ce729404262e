import ./model

fn outcome_of(community: Community, conditions: Conditions) -> Outcome {
  run(community, conditions, (_, _) => {})
}

test "every server ends as the model says" (
  sketches: model.Sketches,
  ring: model.Pick,
  seed: u64,
  max_delay: Delay,
  restarts: u8,
) {
  listings = model.listings_with_one_core(sketches, ring)
  roster = model.roster_of(listings)
  findings = outcome_of(Community.of(roster), Conditions { seed, max_delay, restarts }).findings
  expect findings.size == sketches.size
  expect findings.sum(finding => finding.restarts) == restarts
  for id, finding in findings {
    expect finding.found == model.reachable(listings, id)
    expect (finding.standing == :core) == model.is_in_core(listings, id)
    expect finding.decision.baseline == model.winner(listings)
  }
}

// What happened when, and how many messages it took, without what any of them said.
fn timeline(listings: [roster.Listing], conditions: Conditions) -> List<Text> {
  var lines = List<Text>()
  outcome = run(Community.of(model.roster_of(listings)), conditions, (time, happening) => {
    lines.push(match happening {
      :delivered(envelope) => "{time}: {envelope.sender} to {envelope.receiver}"
      :lost(envelope) => "{time}: {envelope.sender} to {envelope.receiver}, lost"
      :went_down(id) => "{time}: {id} down"
      :came_back(id) => "{time}: {id} up"
    })
  })

  for finding in outcome.findings { lines.push("decided at {finding.decided_at}") }
  lines + ["{outcome.messages_sent} sent, {outcome.messages_lost} lost"]
}

test "fallbacks change no time and no count of messages" (
  sketches: model.Sketches,
  ring: model.Pick,
  seed: u64,
  max_delay: Delay,
  restarts: u8,
) {
  listings = model.listings_with_one_core(sketches, ring)
  conditions = Conditions { seed, max_delay, restarts }
  expect timeline(listings, conditions) == timeline(model.without_fallbacks(listings), conditions)
}

test "every core of three, with up to one fallback each, chooses as the model says" {
  sketches = List.filled_by(3, _ => {
    mods: List<model.Mod> = [:fabric, :forge, :quilt]
    fallbacks = each([List<model.Mod>()] + mods.map(mod => List.filled(1, mod)))
    model.Sketch { proposal: each(mods), fallbacks, contacts: [] }
  })

  listings = model.listings_with_one_core(sketches, 2)
  conditions = Conditions { seed: 1, max_delay: 20, restarts: 6 }
  for finding in outcome_of(Community.of(model.roster_of(listings)), conditions).findings {
    expect finding.decision.baseline == model.winner(listings)
  }
}

const three_way_split = "a proposes x knows b\nb proposes y knows c\nc proposes z knows a"

test "a seed repeats a run, and another seed changes it" {
  community = Community.of(Roster.parse(three_way_split))
  outcome = outcome_of(community, Conditions { seed: 1, max_delay: 100, restarts: 9 })
  expect outcome_of(community, Conditions { seed: 1, max_delay: 100, restarts: 9 }) == outcome
  expect outcome_of(community, Conditions { seed: 2, max_delay: 100, restarts: 9 }) != outcome
}

test "a server that's down loses the messages that reach it" {
  community = Community.of(Roster.parse(three_way_split))
  expect outcome_of(community, Conditions { seed: 1, max_delay: 100, restarts: 0 }).messages_lost
    == 0
  expect outcome_of(community, Conditions { seed: 1, max_delay: 100, restarts: 20 }).messages_lost
    > 0
}

test "a server hears nothing from when it goes down until it comes back" (seed: u64) {
  var down = Set<Id>(), lost = 0, latest = 0
  conditions = Conditions { seed, max_delay: 20, restarts: 12 }
  outcome = run(Community.of(Roster.parse(three_way_split)), conditions, (time, happening) => {
    expect time >= latest
    latest = time
    match happening {
      :delivered(envelope) => expect not down.has(envelope.receiver)
      :lost(envelope) => {
        expect down.has(envelope.receiver)
        lost += 1
      }
      :went_down(id) => expect down.add(id)
      :came_back(id) => expect down.swap_remove(id)
    }
  })

  expect down.is_empty() and outcome.messages_lost == lost
}

test "a crash erases discoveries, and each first decision is the one reported" (
  sketches: model.Sketches,
  ring: model.Pick,
  seed: u64,
) {
  community = Community.of(model.roster_of(model.listings_with_one_core(sketches, ring)))
  conditions = Conditions { seed, max_delay: 20, restarts: 30 }
  var simulation = Simulation.new(community, conditions), firsts = Map<Id, (Decision, Int)>()
  while not simulation.is_over() {
    event = simulation.network.next() else panic("the run stalled")
    if simulation.handle(event) is some(:went_down(id)) {
      server = simulation.hosts[id].server
      expect server.standing is none and server.discovery.found() == [id]
    }

    for id, host in simulation.hosts {
      if host.server.decision is some(decision) and not firsts.has(id) {
        firsts[id] = (decision, simulation.network.now)
      }
    }
  }

  for id, finding in outcome_of(community, conditions).findings {
    expect firsts.get(id) == (finding.decision, finding.decided_at)
  }
}

// Every message takes 1 ms, so one that arrives later than that after a crash was sent after it.
test "a server sends nothing while it's down" (
  sketches: model.Sketches,
  ring: model.Pick,
  seed: u64,
) {
  community = Community.of(model.roster_of(model.listings_with_one_core(sketches, ring)))
  var down_since = Map<Id, Int>()
  _ = run(community, Conditions { seed, max_delay: 1, restarts: 30 }, (time, happening) => {
    match happening {
      :delivered(envelope) | :lost(envelope) => {
        expect down_since.all((id, since) => id != envelope.sender or time - 1 <= since)
      }
      :went_down(id) => down_since[id] = time
      :came_back(id) => _ = down_since.swap_remove(id)
    }
  })
}

// A core of five on a ring, and a chain of twenty that hangs from it.
fn long_tail() -> Community {
  sketches =
    List.filled_by(25, id => model.Sketch { proposal: model.Mod.all[id % 3], contacts: [] })
  Community.of(model.roster_of(model.listings_with_one_core(sketches, 4)))
}

test "the outcome agrees with what was seen to happen" (seed: u64, restarts: u8) {
  var seen = List<(Int, Happening)>()
  conditions = Conditions { seed, max_delay: 20, restarts }
  outcome = run(long_tail(), conditions, (time, happening) => seen.push((time, happening)))

  // The rest were still on their way when the run ended.
  expect seen.count(((_, happening)) => happening is :delivered(_) | :lost(_))
    <= outcome.messages_sent
  for id, finding in outcome.findings {
    expect finding.restarts == seen.count(((_, happening)) => happening == :went_down(id))
    if finding.decision.basis is :told_by(sender) {
      news = Envelope { sender, receiver: id, message: :choice(finding.decision.baseline) }
      expect seen.has((finding.decided_at, :delivered(news)))
    }
  }
}

test "any server may crash, and stays down from 1 ms to four times the longest delay" {
  var down_since = Map<Id, Int>(), pauses = Set<Int>()
  _ = run(long_tail(), Conditions { seed: 1, max_delay: 2, restarts: 500 }, (time, happening) => {
    if happening is :went_down(id) { down_since[id] = time }
    if happening is :came_back(id) {
      pauses.add(time - (down_since.get(id) else panic("it was up")))
    }
  })

  expect down_since.size == 25
  expect pauses.keys().sorted() == [1, 2, 3, 4, 5, 6, 7, 8]
}

test "the first crash comes after 1 ms to four times the longest delay" {
  community = Community.of(Roster.parse(three_way_split))
  var times = Set<Int>()
  for seed in 0..200 {
    _ = run(
      community,
      Conditions { seed: u64(seed), max_delay: 2, restarts: 1 },
      (time, happening) => {
        if happening is :went_down(_) { times.add(time) }
      },
    )
  }

  expect times.keys().sorted() == [1, 2, 3, 4, 5, 6, 7, 8]
}
