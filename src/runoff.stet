// Which baseline the members back when none has a majority: the proposal that the most can run.
import ./offer { Baseline, Offer }

pub spec fn able_to_run(offers: [Offer], baseline: Baseline) -> Int {
  offers.count(offer => offer.proposal == baseline or offer.fallbacks.has(baseline))
}

pub spec fn proposers(offers: [Offer], baseline: Baseline) -> Int {
  offers.count(offer => offer.proposal == baseline)
}

// More can run it than the rival, or else more proposed it, or else it's no later in byte order.
pub spec fn holds_off(offers: [Offer], baseline: Baseline, rival: Baseline) -> Bool {
  if able_to_run(offers, baseline) != able_to_run(offers, rival) {
    able_to_run(offers, baseline) > able_to_run(offers, rival)
  } else if proposers(offers, baseline) != proposers(offers, rival) {
    proposers(offers, baseline) > proposers(offers, rival)
  } else {
    baseline <= rival
  }
}

// It was proposed, and it holds off every other proposal.
pub spec fn leads(offers: [Offer], baseline: Baseline) -> Bool {
  (any offer in offers { offer.proposal == baseline })
    and every offer in offers { holds_off(offers, baseline, offer.proposal) }
}

// How many members can run each baseline, and how many proposed it.
pub type Tally { able: Map<Baseline, Int>, proposers: Map<Baseline, Int> }

pub fn Tally.of(offers: [Offer]) -> Tally {
  claim every baseline: Baseline {
    result.able_to_run(baseline) == able_to_run(offers, baseline)
      and result.proposers_of(baseline) == proposers(offers, baseline)
  }

  var tally = Tally { able: Map(), proposers: Map() }
  for offer in offers {
    tally.proposers.increment(offer.proposal)
    offer.each_baseline(baseline => tally.able.increment(baseline))
  }

  tally
}

pub fn Tally.able_to_run(self, baseline: Str) -> Int { @able.get(baseline) else 0 }
pub fn Tally.proposers_of(self, baseline: Str) -> Int { @proposers.get(baseline) else 0 }

// The baseline with the lowest rank is ahead.
fn Tally.rank(self, baseline: Str) -> (Int, Int, Str) {
  (-@able_to_run(baseline), -@proposers_of(baseline), baseline)
}

// Every baseline that a member can run, proposed or not, in the runoff's order.
pub fn Tally.ranked(self) -> List<Baseline> { @able.keys().sorted_by(baseline => @rank(baseline)) }

// Every baseline that a member proposed, with the most popular first, and then in byte order.
pub fn Tally.proposals(self) -> List<Baseline> {
  @proposers.entry_list().sorted_by(entry => (-entry.value, entry.key[..])).map(entry => entry.key)
}

pub fn leader(offers: [Offer]) -> Baseline {
  require offers.size > 0
  claim leads(offers, result)

  tally = Tally.of(offers)
  best = offers.min_by(offer => tally.rank(offer.proposal)) else panic("there's at least one offer")
  best.proposal
}

pub proof fn only_one_leads(offers: [Offer], one: Baseline, other: Baseline) {
  require leads(offers, one), leads(offers, other)
  claim one == other
}
