// Generated rosters, and the spec's rules worked out in a slow and obvious way.
import ./roster { Id, Roster }

pub type Mod = fabric | forge | quilt
pub type Pick = Int where 0 <= it < 60
pub data Sketch { proposal: Mod, contacts: List<Pick> } where contacts.size <= 3
pub type Sketches = List<Sketch> where 1 <= it.size <= 7

// The servers are named s0, s1 and so on. A server may know itself, or list a contact twice.
pub fn roster_of(sketches: [Sketch]) -> Roster {
  var text = ""
  for id, sketch in sketches {
    contacts = sketch.contacts.map(pick => "s{pick % sketches.size}").join(" ")
    text.add("s{id} proposes {sketch.proposal.name} knows {contacts}\n")
  }

  Roster.parse(text)
}

pub fn reachable(roster: Roster, start: Id) -> List<Id> {
  var reached: List<Id> = [start]
  for _ in roster.listings {
    for id in copy reached {
      for contact in roster.listings[id].contacts { reached.push_unique(contact) }
    }
  }

  reached.sorted()
}

pub fn is_in_core(roster: Roster, server: Id) -> Bool {
  reachable(roster, server).all(other => reachable(roster, other).has(server))
}

// In the order of their first members.
pub fn cores(roster: Roster) -> List<List<Id>> {
  var cores = List<List<Id>>()
  for id in 0..roster.listings.size {
    if is_in_core(roster, id) { cores.push_unique(reachable(roster, id)) }
  }

  cores
}

pub fn winner(roster: Roster) -> Text {
  proposals = cores(roster)[0].map(id => roster.listings[id].proposal)
  var best = ""
  for proposal in proposals.sorted() {
    if proposals.count(each => each == proposal) > proposals.count(each => each == best) {
      best = proposal
    }
  }

  best
}

// Adds contacts that put the first few servers on a ring, and lead all the rest to it. So a core of
// several members is common, and there's never a second core.
pub fn roster_with_one_core(sketches: [Sketch], ring: Pick) -> Roster {
  ring_size = 1 + ring % sketches.size
  var joined = copy sketches
  for id in 0..joined.size {
    next = if id < ring_size { (id + 1) % ring_size } else { id - 1 }
    joined[id].contacts = joined[id].contacts.first_items(2) + [Pick(next)]
  }

  roster_of(joined)
}
