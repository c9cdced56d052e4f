// A day's sitting: who may have voted, and the House's rules for that day.

part of divisions

pub type Sitting {
  // Everyone who may have recorded a vote, whether or not they're eligible.
  pub readonly roll: List<Text>,
  // The fewest counted votes that can decide a question, leaving out the chair's.
  pub readonly quorum: Size,
  // The chair's vote is counted only as a casting vote.
  pub readonly chair: Text?,
  // For each member who has a proxy, who holds it.
  pub readonly proxies: Map<Text, Text>,
}
  claim if @chair is some(chair) { @roll.has(chair) }
  claim every member, holder in @proxies { may_hold(holder, member, @roll, @chair) }

pub data UnknownChair { chair: Text }

UnknownChair is Shown {
  fn text(self) -> Text { "the chair, {@chair}, isn't on the roll" }
}

// A name that's on the roll twice is one member. A chair who isn't on it is refused here, so that
// settling a paper can only fail as its lookups do.
//
// The quorum has no default, since one of 0 would decide whatever an earlier sitting left open.
pub fn Sitting.new(roll: [Text], quorum: Size, take chair: Text? = none) -> Sitting
    fails UnknownChair {
  claim fails == (chair is some(name) and not roll.has(name))
  claim if succeeds {
    result.roll == roll and result.quorum == quorum and result.chair == chair
  }

  claim if succeeds { result.proxies.is_empty() }

  if chair is some(name) and not roll.has(name) { fail UnknownChair { chair: name } }
  Sitting { roll, quorum, chair, proxies: Map() }
}

fn Sitting.plain(roll: [Text]) -> Sitting {
  claim result.roll == roll and result.quorum == 0 and result.chair is none
  claim result.proxies.is_empty()

  Sitting { roll, quorum: 0, chair: none, proxies: Map() }
}

fn Sitting.is_chair(self, member: Str) -> Bool { @chair is some(chair) and chair == member }
