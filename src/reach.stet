// What "reach" and "core" mean. The claims are written in these terms, and none of this runs.
import ./roster { Id, Roster }

pub spec fn knows(roster: Roster, server: Id, contact: Id) -> Bool {
  server < roster.listings.size and roster.listings[server].contacts.has(contact)
}

spec data Hops { count: Int }

spec fn reaches_in(roster: Roster, start: Id, goal: Id, hops: Int) -> Bool {
  if hops <= 0 { return start == goal }
  any via in 0..roster.listings.size {
    reaches_in(roster, start, via, hops - 1) and knows(roster, via, goal)
  }
}

// Some chain of contacts leads from `start` to `goal`. Every server reaches itself.
pub spec fn reaches(roster: Roster, start: Id, goal: Id) -> Bool {
  opaque
  any hops: Hops { reaches_in(roster, start, goal, hops.count) }
}

// Everyone that this server can reach can also reach it.
pub spec fn is_in_core(roster: Roster, server: Id) -> Bool {
  every other in 0..roster.listings.size {
    if reaches(roster, server, other) { reaches(roster, other, server) }
  }
}

pub spec fn reachable(roster: Roster, start: Id) -> [Id] {
  range_list(0, roster.listings.size).filter(id => reaches(roster, start, id))
}

// The group is all that some member of a core can reach, so its contacts never lead outside it.
pub spec fn is_a_core(roster: Roster, group: [Id]) -> Bool {
  any server in 0..roster.listings.size {
    is_in_core(roster, server) and group == reachable(roster, server)
  }
}

// Any two servers that are in a core are in the same one.
pub spec fn has_one_core(roster: Roster) -> Bool {
  every one in 0..roster.listings.size {
    every other in 0..roster.listings.size {
      if is_in_core(roster, one) and is_in_core(roster, other) { reaches(roster, one, other) }
    }
  }
}

pub spec fn core_members(roster: Roster) -> [Id] {
  range_list(0, roster.listings.size).filter(id => is_in_core(roster, id))
}

proof fn reaches_by(roster: Roster, start: Id, goal: Id, hops: Hops) {
  require reaches_in(roster, start, goal, hops.count)
  claim reaches(roster, start, goal)
}

pub proof fn reaches_itself(roster: Roster, server: Id) { claim reaches(roster, server, server) }

pub proof fn reaches_contact(roster: Roster, start: Id, via: Id, goal: Id) {
  require reaches(roster, start, via), knows(roster, via, goal)
  claim reaches(roster, start, goal)

  prove every hops: Hops {
    if reaches_in(roster, start, via, hops.count) { reaches(roster, start, goal) }
  } by {
    reaches_by(roster, start, goal, Hops { count: max(hops.count, 0) + 1 })
  }
}

// No contact of the group leads outside it.
pub spec fn is_closed(roster: Roster, group: fn(Id) -> Bool) -> Bool {
  every member in 0..roster.listings.size {
    every contact in roster.listings[member].contacts {
      if group(member) { group(contact) }
    }
  }
}

proof fn stays_inside_for(roster: Roster, group: fn(Id) -> Bool, start: Id, goal: Id, hops: Int) {
  require is_closed(roster, group), group(start), reaches_in(roster, start, goal, hops)
  claim group(goal)
  decreases max(hops, 0)

  if hops > 0 {
    prove every via in 0..roster.listings.size {
      if reaches_in(roster, start, via, hops - 1) { group(via) }
    } by {
      stays_inside_for(roster, group, start, via, hops - 1)
    }
  }
}

pub proof fn stays_inside(roster: Roster, group: fn(Id) -> Bool, start: Id, goal: Id) {
  require is_closed(roster, group), group(start)
  claim if reaches(roster, start, goal) { group(goal) }

  prove every hops: Hops {
    if reaches_in(roster, start, goal, hops.count) { group(goal) }
  } by {
    stays_inside_for(roster, group, start, goal, hops.count)
  }
}

pub proof fn reaches_through(roster: Roster, start: Id, via: Id, goal: Id) {
  require reaches(roster, start, via), reaches(roster, via, goal)
  claim reaches(roster, start, goal)

  prove every member in 0..roster.listings.size {
    every contact in roster.listings[member].contacts {
      if reaches(roster, start, member) { reaches(roster, start, contact) }
    }
  } by {
    reaches_contact(roster, start, member, contact)
  }

  stays_inside(roster, id => reaches(roster, start, id), via, goal)
}

pub proof fn has_a_contact(roster: Roster, server: Id, other: Id) {
  require server < roster.listings.size, other != server, reaches(roster, server, other)
  claim roster.listings[server].contacts.size > 0

  if roster.listings[server].contacts.is_empty() {
    stays_inside(roster, id => id == server, server, other)
  }
}

pub proof fn reachable_has(roster: Roster, start: Id) {
  claim every id in reachable(roster, start) {
    id < roster.listings.size and reaches(roster, start, id)
  }

  claim every id in 0..roster.listings.size {
    if reaches(roster, start, id) { reachable(roster, start).has(id) }
  }
}

// All whom a member of a core can reach are in that core too.
pub proof fn shares_core(roster: Roster, member: Id, other: Id) {
  require other < roster.listings.size, is_in_core(roster, member), reaches(roster, member, other)
  claim is_in_core(roster, other)
  claim reachable(roster, other) == reachable(roster, member)

  prove every id in 0..roster.listings.size {
    if reaches(roster, other, id) { reaches(roster, member, id) and reaches(roster, id, other) }
  } by {
    reaches_through(roster, member, other, id)
    reaches_through(roster, id, member, other)
  }

  prove every id in 0..roster.listings.size {
    if reaches(roster, member, id) { reaches(roster, other, id) }
  } by {
    reaches_through(roster, other, member, id)
  }
}

// If there's one core, each member can reach just its members, so they all agree on who votes.
pub proof fn member_finds_the_core(roster: Roster, member: Id) {
  require has_one_core(roster), member < roster.listings.size, is_in_core(roster, member)
  claim reachable(roster, member) == core_members(roster)
  claim core_members(roster).has(member)

  prove every id in 0..roster.listings.size {
    if reaches(roster, member, id) { is_in_core(roster, id) }
  } by {
    shares_core(roster, member, id)
  }

  reachable_has(roster, member)
}

// Following contacts always ends in a core. A server outside one reaches another that can't reach
// it, and so reaches fewer servers than it does.
pub proof fn leads_to_a_core(roster: Roster, server: Id) {
  require server < roster.listings.size
  claim any member in 0..roster.listings.size {
    is_in_core(roster, member) and reaches(roster, server, member)
  }

  decreases reachable(roster, server).size

  servers = range_list(0, roster.listings.size)
  further =
    servers.first_where(id => reaches(roster, server, id) and not reaches(roster, id, server))
  if further is some(other) {
    reaches_fewer(roster, server, other)
    leads_to_a_core(roster, other)
  }
}

proof fn reaches_fewer(roster: Roster, server: Id, other: Id) {
  require server < roster.listings.size
  require reaches(roster, server, other), not reaches(roster, other, server)
  claim every id in 0..roster.listings.size {
    if reaches(roster, other, id) { reaches(roster, server, id) }
  }

  claim reachable(roster, other).size < reachable(roster, server).size

  prove every id in 0..roster.listings.size {
    if reaches(roster, other, id) { reaches(roster, server, id) }
  } by {
    reaches_through(roster, server, other, id)
  }

  reaches_itself(roster, server)
  servers = range_list(0, roster.listings.size)
  keeps_fewer(servers, id => reaches(roster, other, id), id => reaches(roster, server, id))
}

proof fn keeps_fewer(ids: [Id], strict: fn(Id) -> Bool, loose: fn(Id) -> Bool) {
  require every id in ids {
    if strict(id) { loose(id) }
  }

  require any id in ids { loose(id) and not strict(id) }
  claim ids.filter(strict).size < ids.filter(loose).size
}

// If there's one core, it's made of all the servers that are in a core.
pub proof fn the_only_core(roster: Roster, core: [Id]) {
  require has_one_core(roster), is_a_core(roster, core)
  claim core == core_members(roster)

  prove every member in 0..roster.listings.size {
    if is_in_core(roster, member) { reachable(roster, member) == core_members(roster) }
  } by {
    member_finds_the_core(roster, member)
  }
}
