// Generated rosters, and the spec's rules worked out in a slow and obvious way. The model reads
// listings that never went through the parser, so it can't share a slip in reading them.
import ./offer { Offer }
import ./roster { Id, Listing, Roster }

pub type Mod = fabric | forge | neo | quilt
pub type Pick = Int where 0 <= it < 60
pub type Fallbacks = List<Mod> where it.size <= 3

pub data Sketch { proposal: Mod, fallbacks: Fallbacks = [], contacts: List<Pick> }
  where contacts.size <= 5

pub type Sketches = List<Sketch> where 1 <= it.size <= 7

// The servers are named s0, s1 and so on. A server may know itself, list a contact or a fallback
// twice, or give its proposal as a fallback.
pub fn listings_of(sketches: [Sketch]) -> List<Listing> {
  List.filled_by(sketches.size, id => Listing {
    name: "s{id}",
    offer: Offer {
      proposal: sketches[id].proposal.name,
      fallbacks: sketches[id].fallbacks.map(fallback => "{fallback.name}"),
    },
    contacts: sketches[id].contacts.map(pick => Id(pick % sketches.size)),
  })
}

// Adds contacts that put the first few servers on a ring, and lead all the rest to it. So a core of
// several members is common, and there's never a second core.
pub fn listings_with_one_core(sketches: [Sketch], ring: Pick) -> List<Listing> {
  ring_size = 1 + ring % sketches.size
  var listings = listings_of(sketches)
  for id in 0..listings.size {
    listings[id].contacts.push(if id < ring_size { (id + 1) % ring_size } else { id - 1 })
  }

  listings
}

pub fn names(listings: [Listing], ids: [Id], separator: Str) -> Text {
  ids.map(id => listings[id].name).join(separator)
}

pub fn text_of(listings: [Listing]) -> Text {
  var text = ""
  for listing in listings {
    contacts = names(listings, listing.contacts, " ")
    list = if contacts.is_empty() { "" } else { " knows {contacts}" }
    fallbacks = listing.offer.fallbacks.map(fallback => " or {fallback}").join("")
    text.add("{listing.name} proposes {listing.offer.proposal}{fallbacks}{list}\n")
  }

  text
}

pub fn roster_of(listings: [Listing]) -> Roster { Roster.parse(text_of(listings)) }

pub fn reachable(listings: [Listing], start: Id) -> List<Id> {
  var reached: List<Id> = [start]
  for _ in listings {
    for id in copy reached {
      for contact in listings[id].contacts { reached.push_unique(contact) }
    }
  }

  reached.sorted()
}

pub fn is_in_core(listings: [Listing], server: Id) -> Bool {
  reachable(listings, server).all(other => reachable(listings, other).has(server))
}

// In the order of their first members.
pub fn cores(listings: [Listing]) -> List<List<Id>> {
  var cores = List<List<Id>>()
  for id in 0..listings.size {
    if is_in_core(listings, id) { cores.push_unique(reachable(listings, id)) }
  }

  cores
}

pub fn can_run(listing: Listing, baseline: Str) -> Bool {
  listing.offer.proposal == baseline
    or listing.offer.fallbacks.any(fallback => fallback == baseline)
}

pub data Score { baseline: Text, able: Int, proposers: Int }

// Every baseline that a member can run. First by how many can, then by how many proposed it, and
// then in byte order, which is the order of Mod's cases.
pub fn scores(listings: [Listing]) -> List<Score> {
  core = cores(listings)[0]
  var scores = List<Score>()
  for able in reverse 1..=core.size {
    for proposers in reverse 0..=able {
      for mod in Mod.all {
        if core.count(id => can_run(listings[id], mod.name)) == able
            and core.count(id => listings[id].offer.proposal == mod.name) == proposers {
          scores.push(Score { baseline: mod.name, able, proposers })
        }
      }
    }
  }

  scores
}

pub fn winner(listings: [Listing]) -> Text {
  (core, ranked) = (cores(listings)[0], scores(listings))
  if ranked.first_where(score => 2 * score.proposers > core.size) is some(majority) {
    return majority.baseline
  }

  ranked.filter(score => score.proposers > 0)[0].baseline
}

pub fn without_fallbacks(listings: [Listing]) -> List<Listing> {
  listings.map(listing => Listing { ..listing, offer: Offer { proposal: listing.offer.proposal } })
}

// Some of the servers' names, in any order and perhaps repeated.
pub type Picks = List<Pick> where it.size <= 3

pub fn picked_names(listings: [Listing], picks: [Pick]) -> List<Text> {
  picks.map(pick => listings[pick % listings.size].name)
}

// What an organizer would do by hand: delete these servers' lines, and their names from the rest.
pub fn never_mentioning(listings: [Listing], left_out: [Text]) -> List<Listing> {
  remaining = listings.filter(listing => not left_out.has(listing.name))
  remaining.map(listing => {
    known = listing.contacts.map(id => listings[id].name).filter(name => not left_out.has(name))
    contacts = known.map(name => {
      Id(remaining.find_where(other => other.name == name) else panic("it remains"))
    })

    Listing { ..listing, contacts }
  })
}

// The first server that remains and names another, though none of those others remains.
pub fn first_stranded(listings: [Listing], left_out: [Text]) -> Text? {
  for me, listing in listings {
    if not left_out.has(listing.name)
        and listing.contacts.any(id => id != me)
        and listing.contacts.all(id => id == me or left_out.has(listings[id].name)) {
      return listing.name
    }
  }

  none
}
