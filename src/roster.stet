// The servers, what each can run, and whom each knows. A Roster is made only by this module's two
// parts: the parser, and leaving servers out.
import ./lexer { read_words, shows_as_comment, trim_byte_order_marks, words_of }
import ./mistake { Mistake }
import ./offer { Baseline, Offer }
import ./spelling { Mention, check_spellings, is_respelling }

part parser, without

// A server's address, which is its position in the roster.
pub type Id = Size

// All that one server knows when it starts.
pub data Listing { name: Text, offer: Offer, contacts: List<Id> }

pub type Roster { pub readonly listings: List<Listing> }
  claim @listings.size > 0

  // Every contact is a server.
  claim every listing in @listings {
    every contact in listing.contacts { contact < @listings.size }
  }

  // A name stands for one server.
  claim every j in 0..@listings.size {
    every i in 0..j { @listings[i].name != @listings[j].name }
  }

  // No stray comma makes another name or baseline.
  claim every listing in @listings {
    not listing.name.has(',')
      and every baseline in listing.offer.baselines() { not baseline.has(',') }
  }

  // No server comes from a line that shows as a comment.
  claim every listing in @listings { not shows_as_comment(listing.name.char_list()) }

  // No second spelling gives a server another vote, or splits the votes for a baseline.
  claim every one in @listings {
    every other in @listings {
      not is_respelling(one.name, other.name) and every mine in one.offer.baselines() {
        every theirs in other.offer.baselines() { not is_respelling(mine, theirs) }
      }
    }
  }

pub fn Roster.name(self, id: Id) -> Str { @listings[id].name }
