// Each word is a member's proposal, and then its fallbacks after slashes.
fn leader_of(members: Str) -> Text {
  leader(members.words().map(member => {
    baselines = member.split('/').map(baseline => "{baseline}")
    Offer { proposal: baselines[0], fallbacks: baselines[1..] }
  }))
}

test leader_of {
  "z"             => "z"
  "z y x z"       => "z"
  "z y z y x"     => "y"
  "1.9 1.10"      => "1.10"
  "a a z b/z c/z" => "z"  // More can run it than a, which more proposed.
  "y/a x/a"       => "x"  // Nobody proposed a.
  "z z a b/a"     => "z"  // As many can run a, but fewer proposed it.
  "y/x x/y"       => "x"
  "x y/y"         => "x"
  "x/z/z z y/x"   => "x"
}
