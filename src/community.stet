// Rejects a roster that has separate cores, each of which would make its own choice. This has to
// look at the whole roster, because the members of one core never hear of another.
import ./discovery { Discovery }
import ./reach { core_members, has_one_core, is_a_core, is_in_core, reachable, reaches }
import ./roster { Id, Roster }

pub type Community { pub readonly roster: Roster, pub readonly core: List<Id> }
  claim has_one_core(@roster)
  claim is_a_core(@roster, @core) and @core == core_members(@roster)

pub data SeparateCores { cores: List<List<Id>> }

// Each core of the roster is listed once, and nothing else is.
pub spec fn are_the_cores(roster: Roster, cores: [List<Id>]) -> Bool {
  (every core in cores { is_a_core(roster, core) })
    and (every j in 0..cores.size {
      every i in 0..j { cores[i] != cores[j] }
    })
    and every id in 0..roster.listings.size {
      if is_in_core(roster, id) {
        any core in cores { core == reachable(roster, id) }
      }
    }
}

pub fn Community.of(roster: Roster) -> Community {
  claim succeeds == has_one_core(roster)
  claim never panics
  claim terminates
  claim if succeeds { result.roster == roster }

  // A roster is only rejected for having several cores, and then they're all named.
  claim if fails SeparateCores { cores } { cores.size >= 2 and are_the_cores(roster, cores) }

  cores = find_cores(roster)
  prove every core in cores {
    if has_one_core(roster) { core == core_members(roster) }
  } by {
    reach.the_only_core(roster, core)
  }

  if cores.size > 1 { fail SeparateCores { cores } }
  proof reach.leads_to_a_core(roster, 0)
  core = cores.first() else panic("following contacts always ends in a core")
  prove every id in 0..roster.listings.size {
    if is_in_core(roster, id) { core == reachable(roster, id) and core.has(id) }
  } by {
    reach.reaches_itself(roster, id)
  }

  Community { roster, core }
}

fn find_cores(roster: Roster) -> List<List<Id>> {
  claim are_the_cores(roster, result)

  var cores = List<List<Id>>(), members = Set<Id>()
  for id in 0..roster.listings.size {
    invariant every core in cores {
      every member in core { members.has(member) }
    }

    invariant every member in members {
      any core in cores { core == reachable(roster, member) }
    }

    // So no core is missed.
    invariant every earlier in 0..id {
      if is_in_core(roster, earlier) { members.has(earlier) }
    }

    if members.has(id) { continue }
    core = core_around(roster, id) else continue
    cores.push(core)
    members.extend(core)
  }

  cores
}

// The core that this server is in, if any. It's what the server itself would find, if every answer
// came at once.
fn core_around(roster: Roster, server: Id) -> List<Id>? {
  require server < roster.listings.size
  claim (result is not none) == is_in_core(roster, server)
  claim if result is some(core) { is_a_core(roster, core) and core.has(server) }
  claim if result is some(core) {
    every member in core { core == reachable(roster, member) }
  }

  var discovery = Discovery.new(proof_only(roster), server, roster.listings[server].contacts)
  while not discovery.is_complete() {
    decreases discovery.lists_missing()

    next = discovery.unanswered.key_at(0)
    _ = discovery.learn(next, roster.listings[next].contacts)
  }

  if discovery.standing() != :core { return none }
  proof reach.reachable_has(roster, server)
  prove every member in reachable(roster, server) {
    reachable(roster, member) == reachable(roster, server)
  } by {
    reach.shares_core(roster, server, member)
  }

  discovery.found()
}
