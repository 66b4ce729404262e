// The rules that each server follows. It starts with its own listing, and learns the rest from
// messages. Each method returns the messages to send, so there's no clock or network here.
import ./discovery { Discovery, Standing, is_right }
import ./election { Election, Majority, Round, Vote, is_honest, is_true_count, is_winner }
import ./message { Envelope, Message, answers, are_true, is_question, is_true }
import ./offer { Baseline }
import ./reach { has_one_core, is_in_core, reaches }
import ./roster { Id, Listing, Roster }

pub type Basis = counted(Majority) | told_by(Id)
pub data Decision { baseline: Baseline, basis: Basis }

// It chose the winner, and if it cites votes, it's a member of the core that counted them truly.
pub spec fn is_sound(roster: Roster, server: Id, decision: Decision) -> Bool {
  is_winner(roster, decision.baseline)
    and if decision.basis is :counted(majority) {
      is_in_core(roster, server)
        and majority.baseline == decision.baseline
        and is_true_count(roster, majority)
    }
}

pub type Server {
  // The truth, which only the claims can read.
  pub readonly roster: ProofOnly<Roster>,
  pub readonly id: Id,
  // These are on its disk, and so survive a restart.
  listing: Listing,
  pub readonly decision: Decision? = none,
  // These are only in its memory.
  pub readonly discovery: Discovery,
  pub readonly standing: Standing? = none,
  election: Election? = none,
}
  // A server that says whether it's in the core is right.
  claim if @standing is some(standing) { is_right(@roster, @id, standing) }

  // A server that decides chooses the winner, and keeps to it.
  claim if @decision is some(decision) { is_sound(@roster, @id, decision) }
  claim every method { old @decision is none or @decision == old @decision }

  // A member that hasn't decided has a vote left to ask for.
  claim if @decision is none and @election is some(election) { election.is_open() }

  // When it decides on a count, it holds those votes.
  claim every method {
    if old @decision is none and @decision?.basis is some(:counted(majority)) {
      @election is some(election) and election.bears_out(majority)
    }
  }

  claim has_one_core(@roster)
  claim @id < @roster.listings.size and @listing == @roster.listings[@id]
  claim @discovery.roster == @roster and @discovery.me == @id
  claim @standing is none or @discovery.is_complete()
  claim (@election is not none) == (@standing == :core)
  claim if @election is some(election) { election.roster == @roster and election.me == @id }
  claim every method { @roster == old @roster and @id == old @id }

// Its memory has no discoveries, no standing and no votes.
pub spec fn Server.is_blank(self) -> Bool {
  @discovery.is_at_start() and @standing is none and @election is none
}

pub spec fn Server.has_counted(self, voter: Id, vote: Vote) -> Bool {
  @election is some(election) and election.has_counted(voter, vote)
}

// A server only tells the truth, and only in its own name. It asks nobody that it can't reach.
pub spec fn Server.may_send(self, envelopes: [Envelope]) -> Bool {
  are_true(@roster, envelopes) and every envelope in envelopes {
    envelope.sender == @id
      and if is_question(envelope.message) { reaches(@roster, @id, envelope.receiver) }
  }
}

// It does nothing until its first `tick`.
pub fn Server.new(roster: ProofOnly<Roster>, id: Id, take listing: Listing) -> Server {
  proved require has_one_core(roster)
    and id < roster.listings.size
    and listing == roster.listings[id]
  claim result.roster == roster and result.id == id
  claim result.is_blank() and result.decision is none

  discovery = Discovery.new(roster, id, listing.contacts)
  Server { roster, id, listing, discovery }
}

// Loses all that was in memory.
pub fn Server.restart(edit self) {
  claim @is_blank() and @decision == old @decision

  self = Server { ..Server.new(@roster, @id, @listing), decision: @decision }
}

// It has nothing left to ask, though it still answers others.
pub fn Server.is_settled(self) -> Bool { @standing is not none and @decision is not none }

// Asks every question that's still unanswered. Call this at the start, and then at intervals.
pub fn Server.tick(edit self) -> List<Envelope> {
  claim @may_send(result)

  // It never stops asking before it has settled.
  claim result.is_empty() == @is_settled()
  claim every envelope in result { is_question(envelope.message) }

  // It counts no vote but its own.
  claim every voter: Id, vote: Vote {
    if @has_counted(voter, vote) { (old self).has_counted(voter, vote) or voter == @id }
  }

  if @standing is none and @discovery.is_complete() { @take_stand() }
  @open_questions()
}

pub spec fn Server.can_answer(self, question: Message) -> Bool {
  match question {
    :ask_contacts => true
    :ask_vote(round) => @decision is not none
      or (@election is some(election) and (round == :first or election.round() == :runoff))
    :ask_choice => @decision is not none
    :contacts(_) | :vote(_) | :choice(_) => false
  }
}

pub fn Server.receive(edit self, envelope: Envelope) -> List<Envelope> {
  proved require is_true(@roster, envelope)
  claim @may_send(result)

  // It answers every question that it can.
  claim if @can_answer(envelope.message) {
    result is [reply]
      and reply.receiver == envelope.sender
      and answers(reply.message, envelope.message)
  }

  // It counts another server's vote only when that server has sent it.
  claim every voter: Id, vote: Vote {
    if @has_counted(voter, vote) and not (old self).has_counted(voter, vote) and voter != @id {
      envelope.sender == voter and envelope.message == :vote(vote)
    }
  }

  sender = envelope.sender
  match envelope.message {
    :ask_contacts => @address([sender], :contacts(@listing.contacts))
    :contacts(contacts) => @receive_contacts(sender, contacts)
    :ask_vote(round) => @answer_with_vote(sender, round)
    :vote(vote) => @receive_vote(sender, vote)
    :ask_choice => @answer_with_choice(sender)
    :choice(baseline) => {
      decide(edit @decision, Decision { baseline, basis: :told_by(sender) })
      []
    }
  }
}

fn Server.open_questions(self) -> List<Envelope> {
  claim @may_send(result)
  claim if @standing is not none or not @discovery.is_complete() {
    result.is_empty() == @is_settled()
  }

  if @standing is none { return @address(@discovery.unanswered.keys(), :ask_contacts) }
  if @decision is not none { return [] }
  if @election is some(election) {
    return @address(election.yet_to_vote(), :ask_vote(election.round()))
  }

  // One of its contacts is nearer to the core than it is, and so will hear the choice before it.
  proof if @standing is some(:outside(other)) { reach.has_a_contact(@roster, @id, other) }
  @address(@listing.contacts, :ask_choice)
}

fn Server.receive_contacts(edit self, sender: Id, contacts: [Id]) -> List<Envelope> {
  proved require sender < @roster.listings.size and contacts == @roster.listings[sender].contacts
  claim @may_send(result)

  if @standing is not none { return [] }
  strangers = @discovery.learn(sender, contacts)
  if not @discovery.is_complete() { return @address(strangers, :ask_contacts) }
  @take_stand()
  @open_questions()
}

fn Server.take_stand(edit self) {
  require @discovery.is_complete()

  @standing = @discovery.standing()
  if @standing != :core { return }
  proof reach.member_finds_the_core(@roster, @id)
  first_vote = Vote {
    round: :first,
    baseline: @listing.offer.proposal,
    fallbacks: @listing.offer.fallbacks,
  }

  @election = Election.new(@roster, @id, first_vote, @discovery.found())
  @count_own_vote()
}

fn Server.receive_vote(edit self, voter: Id, vote: Vote) -> List<Envelope> {
  proved require is_honest(@roster, voter, vote)
  claim @may_send(result)

  round = @election?.round()
  @count(voter, vote)
  if @election?.round() == round { return [] }
  @count_own_vote()
  @open_questions()
}

fn Server.count_own_vote(edit self) {
  if @election is some(election) and election.own_vote(election.round()) is some(vote) {
    @count(@id, vote)
  }
}

fn Server.count(edit self, voter: Id, vote: Vote) {
  proved require is_honest(@roster, voter, vote)

  edit election = @election else return
  majority = election.count(voter, vote) else return
  decide(edit @decision, Decision { baseline: majority.baseline, basis: :counted(majority) })
}

// This takes just the field, and isn't a method. When `count` calls it, the election has closed and
// there's no decision yet, so one of Server's claims is broken, and no method may be called until
// that's mended.
fn decide(edit saved: Decision?, decision: Decision) {
  if saved is none { saved = decision }
}

// A member that has decided stops collecting votes, so it may never reach the runoff. It gives the
// choice instead, or the asker could wait for ever.
fn Server.answer_with_vote(self, asker: Id, round: Round) -> List<Envelope> {
  proved require asker < @roster.listings.size
  claim @may_send(result)

  if @election is some(election) and election.own_vote(round) is some(vote) {
    return @address([asker], :vote(vote))
  }

  @answer_with_choice(asker)
}

fn Server.answer_with_choice(self, asker: Id) -> List<Envelope> {
  proved require asker < @roster.listings.size
  claim @may_send(result)

  decision = @decision else return []
  @address([asker], :choice(decision.baseline))
}

fn Server.address(self, receivers: [Id], message: Message) -> List<Envelope> {
  claim result.size == receivers.size
  claim every envelope in result {
    envelope.sender == @id and receivers.has(envelope.receiver) and envelope.message == message
  }

  receivers.map(receiver => Envelope { sender: @id, receiver, message })
}
