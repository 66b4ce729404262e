import sim
import ./model

// The servers, on a network whose every move the test makes.
type Bench { servers: List<Server>, mail: List<Envelope> = [] }

fn Bench.new(roster: Roster) -> Bench {
  var servers = List<Server>()
  for id, listing in roster.listings { servers.push(Server.new(proof_only(roster), id, listing)) }
  Bench { servers }
}

fn Bench.tick(edit self, id: Int) { @mail += @servers[id].tick() }

fn Bench.deliver(edit self, envelope: Envelope) {
  @mail += @servers[envelope.receiver].receive(envelope)
}

// Ticks every server, and delivers all the mail that leads to, apart from what `is_lost`.
fn Bench.exchange(edit self, is_lost: fn(Envelope) -> Bool) {
  for id in 0..@servers.size { @tick(id) }
  while @mail.pop() is some(envelope) {
    if not is_lost(envelope) { @deliver(envelope) }
  }
}

fn Bench.choices(self) -> List<Text> { @servers.map(server => server.decision?.baseline else "-") }

const majority_for_y = "a proposes x knows b\nb proposes y knows c\nc proposes y knows a\n"

test "a server that's alone decides at once, without a message" {
  var bench = Bench.new(Roster.parse("a proposes x"))
  bench.tick(0)
  expect bench.mail == [] and bench.choices() == ["x"]
}

test "a server asks its own contacts, and then each stranger as soon as it hears of one" {
  others = "c proposes x knows b\nd proposes x knows b\ne proposes x knows b\nf proposes x knows b"
  var bench =
    Bench.new(Roster.parse("a proposes x knows b\nb proposes x knows a c d e f\n{others}"))
  expect bench.servers[0].tick() == [Envelope { sender: 0, receiver: 1, message: :ask_contacts }]
  bench.deliver(Envelope { sender: 1, receiver: 0, message: :contacts([0, 2, 3, 4, 5]) })
  expect bench.mail.map(envelope => envelope.receiver) == [2, 3, 4, 5]
  expect bench.mail.all(envelope => envelope.message is :ask_contacts)
}

test "a server hears the choice from whichever contact leads to the core" {
  contacts = each("a c c c c", "c c a c c", "c c c c a")
  var bench =
    Bench.new(Roster.parse("a proposes z\nb proposes x knows {contacts}\nc proposes x knows b"))
  for _ in 0..3 { bench.exchange(_ => false) }
  expect bench.choices() == ["z", "z", "z"]
}

test "nobody takes a stand while a contact list is missing" {
  var bench = Bench.new(Roster.parse(majority_for_y))
  for _ in 0..5 { bench.exchange(envelope => envelope.sender == 2) }
  expect bench.servers.all(server => server.standing is none and server.decision is none)
}

test "a majority decides though the rest of the core falls silent after discovery" {
  var bench = Bench.new(Roster.parse(majority_for_y))
  bench.exchange(envelope => envelope.message is :vote(_))
  expect bench.choices() == ["-", "-", "-"]
  bench.exchange(envelope => envelope.sender == 0 or envelope.receiver == 0)
  expect bench.choices() == ["-", "y", "y"]
}

test "servers outside the core have no say, and hear the choice from their contacts" {
  var bench = Bench.new(Roster.parse("a proposes z\nb proposes x knows a\nc proposes x knows b"))
  for _ in 0..2 { bench.exchange(_ => false) }
  expect bench.servers.map(server => server.standing) == [:core, :outside(0), :outside(0)]
  expect bench.servers[2].decision == Decision { baseline: "z", basis: :told_by(1) }
}

test "a restart erases a server's discoveries, but not its decision" {
  var bench = Bench.new(Roster.parse(majority_for_y))
  for _ in 0..2 { bench.exchange(_ => false) }
  decision = bench.servers[0].decision
  bench.servers[0].restart()
  expect bench.servers[0].standing is none and bench.servers[0].discovery.found() == [0]
  expect decision is not none and bench.servers[0].decision == decision
  bench.exchange(_ => false)
  expect bench.servers[0].standing == :core and bench.servers[0].decision == decision
}

test "a server still votes with its own fallbacks after a restart" {
  var bench = Bench.new(Roster.parse("a proposes x or z or x knows b\nb proposes y or w knows a"))
  bench.exchange(_ => false)
  bench.servers[0].restart()
  bench.exchange(_ => false)
  bench.deliver(Envelope { sender: 1, receiver: 0, message: :ask_vote(:first) })
  expect bench.mail.map(envelope => envelope.message)
    == [:vote(Vote { round: :first, baseline: "x", fallbacks: ["z", "x"] })]
}

test "a member isn't left in the runoff when its only peer decides, restarts and forgets it" {
  var bench = Bench.new(Roster.parse("a proposes y knows b\nb proposes x knows a"))
  for _ in 0..3 {
    bench.exchange(
      envelope => envelope.receiver == 1 and envelope.message is :vote(Vote { round: :runoff, .. })
    )
  }

  expect bench.choices() == ["x", "-"]
  bench.servers[0].restart()
  bench.exchange(_ => false)
  expect bench.servers[1].decision == Decision { baseline: "x", basis: :told_by(0) }
}

type Move = deliver | duplicate | lose | tick

// Mostly deliveries, so that the servers get far enough for the other moves to matter.
const moves: List<Move> = [
  :deliver,
  :deliver,
  :deliver,
  :deliver,
  :deliver,
  :deliver,
  :duplicate,
  :lose,
  :tick,
]

fn Bench.make_a_move(edit self) {
  id = Sim.below(@servers.size)
  if Sim.below(40) == 0 { return @servers[id].restart() }
  if @mail.is_empty() { return @tick(id) }
  at = Sim.below(@mail.size)
  match sim.one_of(moves) {
    :deliver => @deliver(@mail.swap_remove(at))
    :duplicate => @deliver(@mail[at])
    :lose => _ = @mail.swap_remove(at)
    :tick => @tick(id)
  }
}

test "through faults and restarts nobody is ever wrong, and all settle once those stop" (
  sketches: model.Sketches,
  ring: model.Pick,
) {
  listings = model.listings_with_one_core(sketches, ring)
  roster = model.roster_of(listings)
  (core, winner) = (model.cores(listings)[0], model.winner(listings))
  var bench = Bench.new(roster)
  for _ in 0..Sim.below(600) {
    decisions = bench.servers.map(server => server.decision)
    bench.make_a_move()
    for server in bench.servers {
      expect decisions[server.id] is none or server.decision == decisions[server.id]
      if server.standing is some(standing) { expect (standing == :core) == core.has(server.id) }
      if server.decision is some(decision) { expect decision.baseline == winner }
    }
  }

  // That's an exchange for discovery, one for each round, and one for each hop out of the core.
  for _ in 0..sketches.size + 2 { bench.exchange(_ => false) }
  for server in bench.servers {
    expect server.is_settled() and server.decision?.baseline == winner
    expect (server.standing == :core) == core.has(server.id)
  }

  for id in 0..sketches.size { bench.tick(id) }
  expect bench.mail == []
}
