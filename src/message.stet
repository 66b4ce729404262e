// What servers say to each other. Every exchange is a question and its answer, and the asker
// repeats the question until it's answered, so any message may be late, lost or delivered twice.
import ./election { Round, Vote, is_honest, is_winner }
import ./offer { Baseline }
import ./roster { Id, Roster }

pub type Message =
  | ask_contacts
  | contacts(List<Id>)
  | ask_vote(Round)
  | vote(Vote)
  | ask_choice
  | choice(Baseline)

pub data Envelope { sender: Id, receiver: Id, message: Message }

// It's between two servers, and what it says is so. It stays so, however long it's delayed.
pub spec fn is_true(roster: Roster, envelope: Envelope) -> Bool {
  envelope.sender < roster.listings.size
    and envelope.receiver < roster.listings.size
    and match envelope.message {
      :contacts(contacts) => contacts == roster.listings[envelope.sender].contacts
      :vote(vote) => is_honest(roster, envelope.sender, vote)
      :choice(baseline) => is_winner(roster, baseline)
      :ask_contacts | :ask_vote(_) | :ask_choice => true
    }
}

pub spec fn are_true(roster: Roster, envelopes: [Envelope]) -> Bool {
  every envelope in envelopes { is_true(roster, envelope) }
}

pub spec fn is_question(message: Message) -> Bool {
  message is :ask_contacts | :ask_vote(_) | :ask_choice
}

// The choice does in place of a vote, since it ends the asker's election.
pub spec fn answers(reply: Message, question: Message) -> Bool {
  match reply {
    :contacts(_) => question is :ask_contacts
    :vote(vote) => question == :ask_vote(vote.round)
    :choice(_) => question is :ask_vote(_) | :ask_choice
    :ask_contacts | :ask_vote(_) | :ask_choice => false
  }
}
