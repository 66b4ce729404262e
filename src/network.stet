// A simulated clock, and the messages and timers that are waiting on it. The seed decides every
// delay, so a run can be repeated exactly.
import random
import ./message { Envelope, are_true, is_true }
import ./roster { Id, Roster }

// In milliseconds. The limit of a day keeps the clock far from overflowing.
pub type Delay = Int where 1 <= it <= 86_400_000

pub type Event = arrival(Envelope) | tick | crash | recovery(Id)

// `order` breaks ties, which the heap would otherwise break in a way of its own.
data Scheduled { time: Int, order: Size, event: Event }

fn is_earlier(one: Scheduled, other: Scheduled) -> Bool {
  (one.time, one.order) < (other.time, other.order)
}

pub spec fn is_possible(roster: Roster, event: Event) -> Bool {
  match event {
    :arrival(envelope) => is_true(roster, envelope)
    :tick | :crash | :recovery(_) => true
  }
}

pub type Network {
  pub readonly roster: ProofOnly<Roster>,
  pub readonly max_delay: Delay,
  // Milliseconds since the start.
  pub readonly now: Int = 0,
  pub readonly messages_sent: Size = 0,
  rng: random.Rng,
  queue: Heap<Scheduled> = Heap(),
  events_scheduled: Size = 0,
}
  // Every message that's on its way is true.
  claim every scheduled in @queue.items() { is_possible(@roster, scheduled.event) }
  claim every method { @roster == old @roster }

pub fn Network.new(roster: ProofOnly<Roster>, max_delay: Delay, rng: random.Rng) -> Network {
  claim result.roster == roster

  Network { roster, max_delay, rng }
}

// Each message gets a delay of its own, so one may overtake another.
pub fn Network.send(edit self, take envelopes: List<Envelope>) {
  proved require are_true(@roster, envelopes)

  @messages_sent += envelopes.size
  for envelope in take envelopes { @enqueue(@rng.between(1, @max_delay), :arrival(envelope)) }
}

// Sets a timer. A message can only get in by `send`.
pub fn Network.schedule(edit self, delay: Int, take event: Event) {
  proved require event is not :arrival(_)

  @enqueue(delay, event)
}

fn Network.enqueue(edit self, delay: Int, take event: Event) {
  require delay >= 0
  proved require is_possible(@roster, event)

  @queue.push(Scheduled { time: @now + delay, order: @events_scheduled, event }, is_earlier)
  @events_scheduled += 1
}

// Moves the clock on to the next event.
pub fn Network.next(edit self) -> Event? {
  claim if result is some(event) { is_possible(@roster, event) }

  scheduled = try @queue.pop(is_earlier)
  @now = scheduled.time
  scheduled.event
}
