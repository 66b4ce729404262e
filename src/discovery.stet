// How one server works out whether it's in the core. It collects the contact list of everyone it
// hears of, and when none is missing, it checks whether they all lead back to it.
import ./reach { is_in_core, knows, reachable, reaches }
import ./roster { Id, Roster }

pub type Standing =
  | core
  | outside(Id)  // It reaches this server, which can't reach it.

pub type Discovery {
  // The truth, which only the claims can read. The code knows just what it has been told.
  pub readonly roster: ProofOnly<Roster>,
  pub readonly me: Id,
  lists: Map<Id, List<Id>>,
  // The servers that it has heard of, but whose lists it still lacks.
  pub readonly unanswered: Set<Id>,
}
  claim @me < @roster.listings.size and @lists.has(@me)
  claim every id, contacts in @lists {
    id < @roster.listings.size
      and contacts == @roster.listings[id].contacts
      and reaches(@roster, @me, id)
  }
  claim every id in @unanswered { not @lists.has(id) }
  claim every id in @unanswered { id < @roster.listings.size and reaches(@roster, @me, id) }
  claim every _, contacts in @lists {
    every contact in contacts { @lists.has(contact) or @unanswered.has(contact) }
  }

// It holds no list but its own, and has heard of nobody but its own contacts.
pub spec fn Discovery.is_at_start(self) -> Bool {
  (every id, _ in @lists { id == @me }) and every id in @unanswered { knows(@roster, @me, id) }
}

pub fn Discovery.new(roster: ProofOnly<Roster>, me: Id, contacts: [Id]) -> Discovery {
  proved require me < roster.listings.size and contacts == roster.listings[me].contacts
  claim result.roster == roster and result.me == me and result.is_at_start()

  prove every contact in contacts { reaches(roster, me, contact) } by {
    reach.reaches_contact(roster, me, me, contact)
  }

  var lists = Map<Id, List<Id>>()
  lists[me] = contacts
  Discovery { roster, me, lists, unanswered: Set.of(contacts.filter(contact => contact != me)) }
}

// How many of the roster's lists it doesn't hold, which limits how long its search can go on.
pub spec fn Discovery.lists_missing(self) -> Int {
  range_list(0, @roster.listings.size).count(id => not @lists.has(id))
}

// Takes in a server's contact list, and returns those on it who are new, and so have to be asked.
// It ignores a list that it isn't waiting for.
pub fn Discovery.learn(edit self, server: Id, contacts: [Id]) -> List<Id> {
  proved require server < @roster.listings.size and contacts == @roster.listings[server].contacts
  claim @roster == old @roster and @me == old @me
  claim if (old @unanswered).has(server) { @lists_missing() < (old self).lists_missing() }

  if not @unanswered.has(server) { return [] }
  prove every contact in contacts { reaches(@roster, @me, contact) } by {
    reach.reaches_contact(@roster, @me, server, contact)
  }

  @lists[server] = contacts
  @unanswered.swap_remove(server)
  var strangers = List<Id>()
  for contact in contacts {
    if not @lists.has(contact) and @unanswered.add(contact) { strangers.push(contact) }
  }

  // It holds one more list, which is this server's.
  proof count_differs_at(
    range_list(0, @roster.listings.size),
    server,
    id => not @lists.has(id),
    id => not (old @lists).has(id),
  )

  strangers
}

pub fn Discovery.is_complete(self) -> Bool { @unanswered.is_empty() }

// The servers whose lists it holds, including itself, in the roster's order.
pub fn Discovery.found(self) -> List<Id> {
  // In the end, those are just the servers that it can reach.
  claim if @is_complete() { result == reachable(@roster, @me) }

  found = @lists.keys().sorted()
  proof if @is_complete() {
    found_everyone(self)
    reach.reachable_has(@roster, @me)
    prove every id in found { @lists.has(id) }
    prove every id in reachable(@roster, @me) { found.has(id) }
    same_members_sorted(found, reachable(@roster, @me), (a, b) => a < b)
  }

  found
}

proof fn found_everyone(discovery: Discovery) {
  require discovery.is_complete()
  claim every id in 0..discovery.roster.listings.size {
    if reaches(discovery.roster, discovery.me, id) { discovery.lists.has(id) }
  } by {
    reach.stays_inside(discovery.roster, each => discovery.lists.has(each), discovery.me, id)
  }
}

// Whether a standing is the truth about this server.
pub spec fn is_right(roster: Roster, server: Id, standing: Standing) -> Bool {
  match standing {
    :core => is_in_core(roster, server)
    :outside(other) => other < roster.listings.size
      and reaches(roster, server, other)
      and not reaches(roster, other, server)
  }
}

pub fn Discovery.standing(self) -> Standing {
  require @is_complete()
  claim is_right(@roster, @me, result)

  leads_back = @servers_that_reach_me()
  proof found_everyone(self)
  if @lists.keys().filter(id => not leads_back.has(id)).min() is some(other) {
    proof reach.stays_inside(@roster, id => @lists.has(id) and not leads_back.has(id), other, @me)
    return :outside(other)
  }

  :core
}

// Searches backward from this server, through the lists that it holds.
fn Discovery.servers_that_reach_me(self) -> Set<Id> {
  claim result.has(@me)
  claim every id in result { reaches(@roster, id, @me) }
  claim every id, contacts in @lists {
    every contact in contacts {
      if result.has(contact) { result.has(id) }
    }
  }

  known_by = @known_by()
  var reached = Set.of([@me]), searched: Size = 0
  spec server_count = @roster.listings.size
  while searched < reached.size {
    decreases server_count - searched
    invariant every id in reached { id < server_count }
    invariant reached.has(@me) and searched <= reached.size
    invariant every id in reached { reaches(@roster, id, @me) }
    invariant every at in 0..searched {
      if known_by.get(reached.key_at(at)) is some(servers) {
        every id in servers { reached.has(id) }
      }
    }

    proof pigeonhole_in_range(reached.keys(), id => id, 0, server_count)
    contact = reached.key_at(searched)
    if known_by.get(contact) is some(servers) {
      prove every id in servers { reaches(@roster, id, @me) } by {
        reach.reaches_itself(@roster, id)
        reach.reaches_contact(@roster, id, id, contact)
        reach.reaches_through(@roster, id, contact, @me)
      }

      reached.extend(servers)
    }

    searched += 1
  }

  reached
}

// The lists turned around: for each contact, the servers that know it.
fn Discovery.known_by(self) -> Map<Id, List<Id>> {
  claim every contact, servers in result {
    every id in servers { knows(@roster, id, contact) }
  }

  claim every id, contacts in @lists {
    every contact in contacts { result.get(contact) is some(servers) and servers.has(id) }
  }

  var known_by = Map<Id, List<Id>>()
  for id, contacts in @lists {
    for contact in contacts { known_by.get_or_insert(contact, []).push(id) }
  }

  known_by
}
