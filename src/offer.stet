// What one server can run.

pub type Baseline = Text

pub data Offer {
  proposal: Baseline,
  // As they were written, so one may repeat another, or the proposal.
  fallbacks: List<Baseline> = [],
}

pub spec fn Offer.baselines(self) -> [Baseline] { [@proposal] + @fallbacks }

pub fn Offer.can_run(self, baseline: Baseline) -> Bool {
  claim result == @baselines().has(baseline)

  @proposal == baseline or @fallbacks.has(baseline)
}

// Visits the proposal, and then the fallbacks. Each comes once, however often it was written. It
// builds no list of them all, since in a runoff every member goes through every offer. It's inline
// so that its callers' claims can be proved.
pub inline fn Offer.each_baseline(self, visit: fn(Str)) {
  visit(@proposal)
  for fallback in Set.of(@fallbacks.map(fallback => fallback[..])) {
    if fallback != @proposal { visit(fallback) }
  }
}
