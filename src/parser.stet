// Reads a roster. It has a line for each server, with the baseline that it proposes, any others
// that it can run, and the servers it knows.
//
//     alder proposes forge-47 or quilt-23 knows birch cedar
part of roster

// A line whose contacts are still names, since they may be listed further down.
data Entry { line_number: Int, name: Text, offer: Offer, contacts: List<Text> }

spec fn Entry.has_no_comma(self) -> Bool {
  not @name.has(',') and every baseline in @offer.baselines() { not baseline.has(',') }
}

// The lines that aren't blank or only a comment.
spec fn server_lines(lines: [Str]) -> [Str] { lines.filter(line => words_of(line).size > 0) }

// The line reads NAME proposes BASELINE [or BASELINE]... [knows NAME...], with just these words.
spec fn says(line: Str, name: Text, offer: Offer, contacts: [Text]) -> Bool {
  words = words_of(line)
  end = 3 + 2 * offer.fallbacks.size
  words.size >= end
    and words[0] == name
    and words[1] == "proposes"
    and words[2] == offer.proposal
    and (every at, fallback in offer.fallbacks {
      words[3 + 2 * at] == "or" and words[4 + 2 * at] == fallback and fallback != "knows"
    })
    and if words.size == end {
      contacts.size == 0
    } else {
      words[end] == "knows"
        and contacts.size > 0
        and words.size == end + 1 + contacts.size
        and every at, contact in contacts { words[end + 1 + at] == contact }
    }
}

proof fn knows_is_no_fallback(line: Str, name: Text, offer: Offer) {
  claim if says(line, name, offer, []) { not words_of(line)[3..].has("knows") }

  // After the proposal, the words come in pairs of `or` and a fallback.
  if says(line, name, offer, []) {
    prove every at in 3..words_of(line).size {
      words_of(line)[at] == "or" or words_of(line)[at] == offer.fallbacks[(at - 3) / 2]
    }
  }
}

pub fn Roster.parse(text: Str) -> Roster {
  spec written = server_lines(text.lines().map(trim_byte_order_marks))

  // Each line gives one server, with just the name, baselines and contacts written there.
  claim if succeeds {
    result.listings.size == written.size and every id, listing in result.listings {
      says(
        written[id],
        listing.name,
        listing.offer,
        listing.contacts.map(contact => result.listings[contact].name),
      )
    }
  }

  // A server is taken to know nobody only if its line ends at its baselines, with no `knows`.
  claim if succeeds {
    every id, listing in result.listings {
      if listing.contacts.is_empty() {
        words_of(written[id]).size == 3 + 2 * listing.offer.fallbacks.size
          and not words_of(written[id])[3..].has("knows")
      }
    }
  } by {
    knows_is_no_fallback(written[id], listing.name, listing.offer)
  }

  var entries = List<Entry>(), ids = Map<Text, Id>()
  lines = text.lines().map(trim_byte_order_marks)
  for index, line in lines {
    invariant every name, id in ids { id < entries.size and entries[id].name == name }
    invariant every id, entry in entries { ids.get(entry.name) == id }
    invariant every entry in entries { entry.has_no_comma() }
    invariant every entry in entries { not shows_as_comment(entry.name.char_list()) }
    invariant entries.size == server_lines(lines[..index]).size
    invariant every id, entry in entries {
      says(server_lines(lines[..index])[id], entry.name, entry.offer, entry.contacts)
    }

    entry = parse_line(line, index + 1) else continue
    if ids.has(entry.name) { fail Mistake.listed_twice(entry.line_number, entry.name) }
    ids[entry.name] = entries.size
    entries.push(entry)
  }

  if entries.is_empty() { fail Mistake.no_servers }
  check_spellings(entries.map(entry => entry.mention(entry.name)))
  baselines = baseline_mentions(entries)
  check_spellings(baselines)
  prove every entry in entries {
    every word in entry.offer.baselines() { baselines.has(entry.mention(word)) }
  }

  Roster { listings: entries.map(entry => entry.resolve(ids)) }
}

// Returns none if the line is blank, or only a comment.
fn parse_line(line: Str, line_number: Int) -> Entry? {
  claim if succeeds { (result is none) == (words_of(line).size == 0) }
  claim if succeeds and result is some(entry) {
    says(line, entry.name, entry.offer, entry.contacts)
  }

  claim if succeeds and result is some(entry) { entry.has_no_comma() }
  claim if succeeds and result is some(entry) { not shows_as_comment(entry.name.char_list()) }

  words = read_words(line, line_number)
  if words.is_empty() { return none }
  [name, "proposes", proposal, ..] = words else fail Mistake.malformed(line_number)
  var fallbacks = List<Baseline>(), end: Size = 3
  while words[end..] is ["or", fallback, ..] and fallback != "knows" {
    fallbacks.push(fallback)
    end += 2
  }

  contacts: List<Text> = match words[end..] {
    [] => []
    ["knows", _, ..] => words[end + 1..].map(contact => copy contact)
    else => fail Mistake.malformed(line_number)
  }

  if words[..end].first_where(word => word.has(',')) is some(word) {
    fail Mistake.comma(line_number, word)
  }

  Entry { line_number, name, offer: Offer { proposal, fallbacks }, contacts }
}

fn Entry.mention(self, word: Str) -> Mention { Mention { line_number: @line_number, word } }

// Each line's baselines, in reading order.
fn baseline_mentions(entries: [Entry]) -> List<Mention> {
  claim every entry in entries {
    every word in entry.offer.baselines() { result.has(entry.mention(word)) }
  }

  var mentions = List<Mention>()
  for entry in entries { entry.mention_baselines(edit mentions) }
  mentions
}

fn Entry.mention_baselines(self, edit mentions: List<Mention>) {
  claim every mention in old mentions { mentions.has(mention) }
  claim every word in @offer.baselines() { mentions.has(@mention(word)) }

  @offer.each_baseline(word => mentions.push(@mention(word)))
}

fn Entry.resolve(self, ids: Map<Text, Id>) -> Listing {
  claim if succeeds {
    result.name == @name
      and result.offer == @offer
      and result.contacts.size == @contacts.size
      and every at, contact in result.contacts { ids.get(@contacts[at]) == contact }
  }

  contacts =
    @contacts.map(name => ids.get(name) else fail Mistake.unknown_contact(@line_number, name))
  Listing { name: @name, offer: @offer, contacts }
}
