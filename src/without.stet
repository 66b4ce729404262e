// Leaves servers out of a roster, for --without, or says why they can't be left out.
part of roster

// Why some servers can't be left out.
pub type Refusal = unknown_name(Text) | nobody_left | no_contacts_left(Text)

pub fn Refusal.message(self) -> Text {
  match self {
    :unknown_name(name) => "--without: {name} has no line of its own"
    :nobody_left => "--without leaves no servers"
    :no_contacts_left(name) => "--without leaves {name} with no contacts"
  }
}

spec fn Roster.contact_names(self, listing: Listing) -> [Text] {
  listing.contacts.map(id => if id < @listings.size { @listings[id].name } else { "" })
}

spec fn Roster.contacts_without(self, listing: Listing, names: [Text]) -> [Text] {
  @contact_names(listing).filter(name => not names.has(name))
}

spec fn has_another(names: [Text], own: Text) -> Bool { names.any(name => name != own) }

spec fn Roster.knows_another(self, listing: Listing) -> Bool {
  has_another(@contact_names(listing), listing.name)
}

// The roster as it would be if it had never mentioned these servers. The rest get new ids, in the
// same order, so that a seed gives the same run as it would for that roster.
pub fn Roster.without(self, names: [Text]) -> Roster {
  spec kept = @listings.filter(listing => not names.has(listing.name))
  spec are_listed = every name in names {
    any listing in @listings { listing.name == name }
  }

  spec keep_a_contact = every listing in kept {
    not @knows_another(listing) or has_another(@contacts_without(listing, names), listing.name)
  }

  // It's refused only for a wrong name, or for leaving no servers, or a server with no contact
  // but itself when it had another.
  claim succeeds == (are_listed and kept.size > 0 and keep_a_contact)

  // The others keep their order, their baselines and the contacts that remain.
  claim if succeeds {
    result.listings.size == kept.size and every id, listing in result.listings {
      listing.name == kept[id].name
        and listing.offer == kept[id].offer
        and result.contact_names(listing) == @contacts_without(kept[id], names)
    }
  }

  // A server that's left out has no id, so it can't vote, send or be sent to.
  claim if succeeds {
    every listing in result.listings { not names.has(listing.name) }
  }

  // A server that had a contact list is never taken to know nobody.
  claim if succeeds {
    every id, listing in result.listings {
      listing.contacts.is_empty() == kept[id].contacts.is_empty()
    }
  }

  // One that knew another server is never left knowing nobody else, as a core by itself.
  claim if succeeds {
    every id, listing in result.listings {
      if @knows_another(kept[id]) { result.knows_another(listing) }
    }
  }

  listed = Set.of(@listings.map(listing => listing.name))
  if names.first_where(name => not listed.has(name)) is some(name) {
    fail Refusal.unknown_name(name)
  }

  left_out = Set.of(names)
  remaining = @listings.filter(listing => not left_out.has(listing.name))
  if remaining.is_empty() { fail Refusal.nobody_left }
  new_ids = ids_by_name(remaining)
  prove remaining == kept
  prove every listing in @listings { new_ids.has(listing.name) == not names.has(listing.name) }
  prove every listing in remaining {
    @contact_names(listing).filter(name => new_ids.has(name)) == @contacts_without(listing, names)
  } by {
    filter_same(@contact_names(listing), name => new_ids.has(name), name => not names.has(name))
  }

  // Left knowing nobody else, a server would be a core by itself, and might choose for everyone.
  if remaining.first_where(listing => @is_stranded(listing, new_ids)) is some(stranded) {
    fail Refusal.no_contacts_left(stranded.name)
  }

  listings = remaining.map(listing => @renumber(listing, new_ids))

  // No word is new, so there's still no comma and no second spelling.
  prove every listing in listings {
    any was in @listings { was.name == listing.name and was.offer == listing.offer }
  }

  roster = Roster { listings }

  // Each contact's new id stands for the same name as its old one did.
  prove every id, listing in roster.listings { listing.name == remaining[id].name }
  prove every id, listing in roster.listings {
    roster.contact_names(listing) == @contacts_without(remaining[id], names)
  } by {
    spec known = @contact_names(remaining[id]).filter(name => new_ids.has(name))
    prove known == @contacts_without(remaining[id], names)
  }

  roster
}

fn ids_by_name(listings: [Listing]) -> Map<Text, Id> {
  claim every listing in listings { result.has(listing.name) }
  claim every name, id in result { id < listings.size and listings[id].name == name }

  var ids = Map<Text, Id>()
  for id, listing in listings { ids[listing.name] = id }
  ids
}

// Whether the server knows others, but none of them has a new id.
fn Roster.is_stranded(self, listing: Listing, new_ids: Map<Text, Id>) -> Bool {
  proved require every id in listing.contacts { id < @listings.size }
  spec known = @contact_names(listing).filter(name => new_ids.has(name))
  claim result == (@knows_another(listing) and not has_another(known, listing.name))

  others = listing.contacts.filter(id => @name(id) != listing.name)
  not others.is_empty() and not others.any(id => new_ids.has(@name(id)))
}

// The listing with just the contacts that have a new id, each under that id.
fn Roster.renumber(self, listing: Listing, new_ids: Map<Text, Id>) -> Listing {
  proved require every id in listing.contacts { id < @listings.size }
  spec known = @contact_names(listing).filter(name => new_ids.has(name))
  claim if new_ids.has(listing.name) and not @is_stranded(listing, new_ids) {
    result.contacts.is_empty() == listing.contacts.is_empty()
  }

  claim result == Listing { ..listing, contacts: result.contacts }
    and result.contacts.size == known.size
    and every at, contact in result.contacts { new_ids.get(known[at]) == contact }

  Listing { ..listing, contacts: listing.contacts.filter_map(id => new_ids.get(@name(id))) }
}
