// One member's count of one round of the core's vote.
import ./offer { Baseline }
import ./roster { Id }

pub type Poll {
  // Each member has a seat, which is its position both here and in `votes`.
  pub readonly members: List<Id>,
  pub readonly votes: List<Baseline?>,
  tally: Map<Baseline, Size>,
  cast: Size,
}
  claim @members.size > 0 and @votes.size == @members.size
  claim @members.is_sorted()
  claim @cast == @votes.count(vote => vote is not none)
  claim every baseline: Baseline {
    (@tally.get(baseline) else 0) == @votes.count(vote => vote == baseline)
  }

pub fn Poll.new(members: [Id]) -> Poll {
  require members.size > 0, members.is_sorted()
  claim result.members == members and every vote in result.votes { vote is none }

  Poll { members, votes: List.filled(members.size, none), tally: Map(), cast: 0 }
}

// Counts a vote, unless the voter isn't a member or has voted already.
pub fn Poll.record(edit self, voter: Id, baseline: Str) {
  claim @members == old @members
  claim every seat, vote in @votes {
    vote == (old @votes)[seat]
      or ((old @votes)[seat] is none and @members[seat] == voter and vote == baseline)
  }

  claim every rival: Baseline {
    rival == baseline or @support(rival) == (old self).support(rival)
  }

  // A member's vote is never turned away.
  claim if @members.has(voter) {
    any seat, vote in @votes { @members[seat] == voter and vote is not none }
  }

  seat = @members.partition_point(member => member < voter)
  if @members.get(seat) != voter or @votes[seat] is not none { return }
  @votes[seat] = baseline
  @tally.get_or_insert(baseline, 0) += 1
  @cast += 1
}

pub fn Poll.support(self, baseline: Str) -> Size {
  claim result == @votes.count(vote => vote == baseline)

  @tally.get(baseline) else 0
}

// More than half of all the members have voted for it, and not just of those heard from.
pub fn Poll.has_majority(self, baseline: Str) -> Bool { 2 * @support(baseline) > @members.size }

pub fn Poll.is_complete(self) -> Bool {
  claim result == every vote in @votes { vote is not none }

  @cast == @members.size
}

// Every member has voted, and nothing has a majority.
pub fn Poll.is_split(self) -> Bool {
  claim result == (@is_complete() and every baseline: Baseline { not @has_majority(baseline) })

  @is_complete() and not @votes.any(vote => vote is some(baseline) and @has_majority(baseline))
}

pub fn Poll.yet_to_vote(self) -> List<Id> {
  claim every id in result { @members.has(id) }
  claim every seat, vote in @votes { vote is not none or result.has(@members[seat]) }

  var members = List<Id>()
  for seat, vote in @votes {
    if vote is none { members.push(@members[seat]) }
  }

  members
}

// `intended` has every member's vote, and the poll has some of them.
pub spec fn Poll.is_part_of(self, intended: [Baseline]) -> Bool {
  intended.size == @votes.size
    and every seat, vote in @votes { vote is none or vote == intended[seat] }
}

// A poll never has more votes for a baseline than were intended, and in the end it has them all.
pub proof fn support_is_bounded(poll: Poll, intended: [Baseline], baseline: Baseline) {
  require poll.is_part_of(intended)
  claim poll.support(baseline) <= intended.count_of(baseline)
  claim if poll.is_complete() { poll.support(baseline) == intended.count_of(baseline) }
}
