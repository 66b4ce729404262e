// What one server can run.

pub type Baseline = Text

pub data Offer {
  proposal: Baseline,
  // As they were written, so one may repeat another, or the proposal.
  fallbacks: List<Baseline> = [],
}

pub spec fn Offer.baselines(self) -> [Baseline] { [@proposal] + @fallbacks }
