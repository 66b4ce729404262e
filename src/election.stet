// The core's vote, as one member sees it. In the first round each member votes for its own
// proposal. If all have voted and nothing has a majority, they all back the proposal that the most
// can run in a runoff.
//
// A member's vote in either round follows from the roster alone, so one that forgets the election
// and starts again can't contradict itself.
import ./offer { Baseline, Offer }
import ./poll { Poll }
import ./reach { core_members, is_in_core }
import ./roster { Id, Roster }
import ./runoff

pub type Round = first | runoff

// Only a vote in the first round has fallbacks, which are the voter's own.
pub data Vote { round: Round, baseline: Baseline, fallbacks: List<Baseline> = [] }

// The votes that decided the election. It outlasts a restart, so it mustn't hold anyone's
// fallbacks.
pub data Majority { round: Round, baseline: Baseline, count: Size, core_size: Size }
  where 2 * count > core_size

// What the members of the core proposed.
pub spec fn proposals(roster: Roster) -> [Baseline] {
  core_members(roster).map(id => roster.listings[id].offer.proposal)
}

// What the members of the core can run.
pub spec fn offers(roster: Roster) -> [Offer] {
  core_members(roster).map(id => roster.listings[id].offer)
}

// More than half of the core proposed it.
pub spec fn has_majority(roster: Roster, baseline: Baseline) -> Bool {
  2 * proposals(roster).count_of(baseline) > core_members(roster).size
}

pub spec fn is_split(roster: Roster) -> Bool {
  every baseline: Baseline { not has_majority(roster, baseline) }
}

// The majority's proposal, or if there's no majority, the proposal that leads the runoff.
pub spec fn is_winner(roster: Roster, baseline: Baseline) -> Bool {
  opaque
  has_majority(roster, baseline) or (is_split(roster) and runoff.leads(offers(roster), baseline))
}

// This is how the rules have that server vote.
pub spec fn is_honest(roster: Roster, voter: Id, vote: Vote) -> Bool {
  match vote.round {
    :first => voter < roster.listings.size
      and vote.baseline == roster.listings[voter].offer.proposal
      and vote.fallbacks == roster.listings[voter].offer.fallbacks
    :runoff => is_winner(roster, vote.baseline) and vote.fallbacks.is_empty()
  }
}

// It's a count for the winner, out of the whole core. In the first round, it has no more votes than
// members proposed that baseline, and there's only a runoff if no baseline had a majority.
pub spec fn is_true_count(roster: Roster, majority: Majority) -> Bool {
  is_winner(roster, majority.baseline)
    and majority.core_size == core_members(roster).size
    and 2 * majority.count > majority.core_size
    and match majority.round {
      :first => majority.count <= proposals(roster).count_of(majority.baseline)
      :runoff => majority.count <= majority.core_size and is_split(roster)
    }
}

pub type Election {
  pub readonly roster: ProofOnly<Roster>,
  pub readonly me: Id,
  first_vote: Vote,
  runoff_vote: Baseline? = none,
  // The count of the current round.
  poll: Poll,
  // The fallbacks that came with the votes in `poll`, for those that had any.
  fallbacks: Map<Id, List<Baseline>> = Map(),
}
  claim @poll.members == core_members(@roster)
  claim @first_vote.round == :first and is_honest(@roster, @me, @first_vote)
  claim if @runoff_vote is some(baseline) { is_winner(@roster, baseline) and is_split(@roster) }
  claim every seat, vote in @poll.votes {
    if vote is some(baseline) {
      if @runoff_vote is none {
        baseline == @roster.listings[@poll.members[seat]].offer.proposal
          and (@fallbacks.get(@poll.members[seat]) else [])
            == @roster.listings[@poll.members[seat]].offer.fallbacks
      } else {
        is_winner(@roster, baseline)
      }
    }
  }
  claim every voter, fallbacks in @fallbacks {
    @runoff_vote is none
      and voter < @roster.listings.size
      and fallbacks == @roster.listings[voter].offer.fallbacks
  }

// Nothing has won this round yet, and there's a vote still to come.
pub spec fn Election.is_open(self) -> Bool {
  not @poll.is_complete() and every baseline: Baseline { not @poll.has_majority(baseline) }
}

pub spec fn Election.has_counted(self, voter: Id, vote: Vote) -> Bool {
  vote.round == @round()
    and vote.fallbacks == (@fallbacks.get(voter) else [])
    and any seat, member in @poll.members { member == voter and @poll.votes[seat] == vote.baseline }
}

// The majority is made of the votes that it has counted in this round.
pub spec fn Election.bears_out(self, majority: Majority) -> Bool {
  majority.round == @round() and majority.count == @poll.support(majority.baseline)
}

// In each round a member has to collect every vote, including its own.
pub fn Election.new(
  roster: ProofOnly<Roster>,
  me: Id,
  take first_vote: Vote,
  core: [Id],
) -> Election {
  proved require core == core_members(roster)
  proved require first_vote.round == :first and is_honest(roster, me, first_vote)
  claim result.roster == roster and result.me == me and result.is_open()
  claim every voter: Id, vote: Vote { not result.has_counted(voter, vote) }

  Election { roster, me, first_vote, poll: Poll.new(core) }
}

pub fn Election.round(self) -> Round {
  if @runoff_vote is none { :first } else { :runoff }
}

pub fn Election.yet_to_vote(self) -> List<Id> {
  claim every id in result { id < @roster.listings.size and is_in_core(@roster, id) }
  claim if @is_open() { result.size > 0 }

  @poll.yet_to_vote()
}

// This member's own vote, or none if it hasn't reached that round.
pub fn Election.own_vote(self, round: Round) -> Vote? {
  claim if result is some(vote) { is_honest(@roster, @me, vote) }

  match round {
    :first => @first_vote
    :runoff => Vote { round, baseline: try @runoff_vote }
  }
}

// Counts a vote if it's for the current round, and starts the runoff if that's now needed.
pub fn Election.count(edit self, voter: Id, vote: Vote) -> Majority? {
  proved require is_honest(@roster, voter, vote)
  claim @roster == old @roster and @me == old @me
  claim if result is some(majority) {
    is_true_count(@roster, majority) and @bears_out(majority) and @round() == (old self).round()
  }

  // It counts no vote but this one.
  claim every member: Id, cast: Vote {
    if @has_counted(member, cast) {
      (old self).has_counted(member, cast) or (member == voter and cast == vote)
    }
  }

  // The votes can't run out without a winner.
  claim if (old self).is_open() and result is none { @is_open() }

  if vote.round != @round() { return none }
  @poll.record(voter, vote.baseline)
  if not vote.fallbacks.is_empty() { @fallbacks[voter] = vote.fallbacks }
  prove if vote.round == :first { @poll.is_part_of(proposals(@roster)) }
  prove every baseline: Baseline {
    if vote.round == :runoff and is_winner(@roster, baseline) { baseline == vote.baseline }
  } by {
    one_winner(@roster, baseline, vote.baseline)
  }

  if @poll.has_majority(vote.baseline) {
    proof if vote.round == :first {
      poll.support_is_bounded(@poll, proposals(@roster), vote.baseline)
    }

    return Majority {
      round: vote.round,
      baseline: vote.baseline,
      count: @poll.support(vote.baseline),
      core_size: @poll.members.size,
    }
  }

  if vote.round == :first and @poll.is_split() {
    proof split_poll_shows_a_split(@roster, @poll)
    heard = offers_heard(@poll, @fallbacks)
    prove heard == offers(@roster)
    leader = runoff.leader(heard)
    prove is_winner(@roster, leader)  // It has heard every offer, so its leader is the true one.
    @runoff_vote = leader
    @poll = Poll.new(@poll.members)
    @fallbacks = Map()
  }

  none
}

fn offers_heard(poll: Poll, fallbacks: Map<Id, List<Baseline>>) -> List<Offer> {
  require poll.is_complete()
  claim result.size == poll.members.size and every seat, offer in result {
    poll.votes[seat] == offer.proposal
      and offer.fallbacks == (fallbacks.get(poll.members[seat]) else [])
  }

  List.filled_by(poll.members.size, seat => Offer {
    proposal: poll.votes[seat] else panic("every member has voted"),
    fallbacks: fallbacks.get(poll.members[seat]) else [],
  })
}

proof fn split_poll_shows_a_split(roster: Roster, votes: Poll) {
  require votes.is_part_of(proposals(roster)), votes.is_split()
  claim is_split(roster)

  prove every baseline: Baseline { not has_majority(roster, baseline) } by {
    poll.support_is_bounded(votes, proposals(roster), baseline)
  }
}

// No two baselines both win.
pub proof fn one_winner(roster: Roster, one: Baseline, other: Baseline) {
  require is_winner(roster, one), is_winner(roster, other)
  claim one == other

  // There's no room for two majorities, and in a runoff byte order breaks every tie.
  if is_split(roster) { runoff.only_one_leads(offers(roster), one, other) }
}

// The winner was proposed by a member of the core.
pub proof fn winner_was_proposed(roster: Roster, winner: Baseline) {
  require is_winner(roster, winner)
  claim any id in 0..roster.listings.size {
    is_in_core(roster, id) and roster.listings[id].offer.proposal == winner
  }
}

// A baseline that more than half of the core proposed is the winner.
pub proof fn majority_wins(roster: Roster, baseline: Baseline) {
  require 2 * proposals(roster).count_of(baseline) > core_members(roster).size
  claim is_winner(roster, baseline)
}

pub spec fn members_who_can_run(roster: Roster, baseline: Baseline) -> Int {
  core_members(roster).count(id => roster.listings[id].offer.baselines().has(baseline))
}

proof fn offers_are_the_members(roster: Roster, baseline: Baseline) {
  claim runoff.able_to_run(offers(roster), baseline) == members_who_can_run(roster, baseline)
}

// If the core is split, no member's proposal can be run by more members than the winner.
pub proof fn winner_suits_the_most(roster: Roster, winner: Baseline, member: Id) {
  require is_winner(roster, winner), core_members(roster).has(member)
  claim if is_split(roster) {
    members_who_can_run(roster, roster.listings[member].offer.proposal)
      <= members_who_can_run(roster, winner)
  }

  offers_are_the_members(roster, winner)
  offers_are_the_members(roster, roster.listings[member].offer.proposal)
}
