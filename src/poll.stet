// One member's count of one round of the core's vote.
import ./roster { Baseline, Id }

pub type Poll {
  // Each member has a seat, which is its position both here and in `votes`.
  pub readonly members: List<Id>,
  pub readonly votes: List<Baseline?>,
  tally: Map<Baseline, Size>,
  cast: Size,
}
  claim @members.size > 0 and @votes.size == @members.size
  claim @members.is_sorted()
  claim @cast == @votes.count(vote => vote is not none)
  claim every baseline: Baseline {
    (@tally.get(baseline) else 0) == @votes.count(vote => vote == baseline)
  }

pub fn Poll.new(members: [Id]) -> Poll {
  require members.size > 0, members.is_sorted()
  claim result.members == members and every vote in result.votes { vote is none }

  Poll { members, votes: List.filled(members.size, none), tally: Map(), cast: 0 }
}

// Counts a vote, unless the voter isn't a member or has voted already.
pub fn Poll.record(edit self, voter: Id, baseline: Str) {
  claim @members == old @members
  claim every seat, vote in @votes {
    vote == (old @votes)[seat]
      or ((old @votes)[seat] is none and @members[seat] == voter and vote == baseline)
  }

  claim every rival: Baseline {
    rival == baseline or @support(rival) == (old self).support(rival)
  }

  // A member's vote is never turned away.
  claim if @members.has(voter) {
    any seat, vote in @votes { @members[seat] == voter and vote is not none }
  }

  seat = @members.partition_point(member => member < voter)
  if @members.get(seat) != voter or @votes[seat] is not none { return }
  @votes[seat] = baseline
  @tally.get_or_insert(baseline, 0) += 1
  @cast += 1
}

pub fn Poll.support(self, baseline: Str) -> Size {
  claim result == @votes.count(vote => vote == baseline)

  @tally.get(baseline) else 0
}

// More than half of all the members have voted for it, and not just of those heard from.
pub fn Poll.has_majority(self, baseline: Str) -> Bool { 2 * @support(baseline) > @members.size }

pub fn Poll.is_complete(self) -> Bool {
  claim result == every vote in @votes { vote is not none }

  @cast == @members.size
}

pub fn Poll.yet_to_vote(self) -> List<Id> {
  claim every id in result { @members.has(id) }
  claim every seat, vote in @votes { vote is not none or result.has(@members[seat]) }

  var members = List<Id>()
  for seat, vote in @votes {
    if vote is none { members.push(@members[seat]) }
  }

  members
}

// Nothing got more of these votes, and nothing that got as many comes before it in byte order.
pub spec fn leads(votes: [Baseline], baseline: Baseline) -> Bool {
  votes.has(baseline) and every rival in votes {
    votes.count_of(rival) < votes.count_of(baseline)
      or (votes.count_of(rival) == votes.count_of(baseline) and baseline <= rival)
  }
}

// `intended` has every member's vote, and the poll has some of them.
pub spec fn Poll.is_part_of(self, intended: [Baseline]) -> Bool {
  intended.size == @votes.size
    and every seat, vote in @votes { vote is none or vote == intended[seat] }
}

pub fn Poll.front_runner(self) -> Baseline {
  require @is_complete()
  claim every intended: List<Baseline> {
    if @is_part_of(intended) { leads(intended, result) }
  }

  votes = @votes.filter_map(vote => vote)
  votes.min_by(vote => (-@support(vote), vote[..])) else panic("a poll has at least one member")
}

pub proof fn only_one_leads(votes: [Baseline], one: Baseline, other: Baseline) {
  require leads(votes, one), leads(votes, other)
  claim one == other
}

pub proof fn majority_leads(votes: [Baseline], baseline: Baseline) {
  require 2 * votes.count_of(baseline) > votes.size
  claim leads(votes, baseline)
}

// A poll never has more votes for a baseline than were intended, and in the end it has them all.
pub proof fn support_is_bounded(poll: Poll, intended: [Baseline], baseline: Baseline) {
  require poll.is_part_of(intended)
  claim poll.support(baseline) <= intended.count_of(baseline)
  claim if poll.is_complete() { poll.support(baseline) == intended.count_of(baseline) }
}

// The votes that are still to come can't overturn a majority.
pub proof fn majority_is_final(poll: Poll, intended: [Baseline], baseline: Baseline) {
  require poll.is_part_of(intended), poll.has_majority(baseline)
  claim leads(intended, baseline)

  prove poll.votes.count(vote => vote == baseline) <= intended.count_of(baseline)

  // So it has more than half of all the votes, which leaves fewer for any rival.
  majority_leads(intended, baseline)
}
