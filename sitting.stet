// A day's sitting: who may have voted, and the House's rules for that day.

part of divisions

pub type Sitting {
  // Everyone who may have recorded a vote, whether or not they're eligible.
  pub readonly roll: List<Text>,
  // The fewest counted votes that can decide a question, leaving out the chair's.
  pub readonly quorum: Size,
  // The chair's vote is counted only as a casting vote.
  pub readonly chair: Text?,
  // For each member who has a proxy, who holds it.
  pub readonly proxies: Map<Text, Text>,
}
  claim if @chair is some(chair) { @roll.has(chair) }
  claim every member, holder in @proxies { may_hold(holder, member, @roll, @chair) }

pub data UnknownChair { chair: Text }

UnknownChair is Shown {
  fn text(self) -> Text { "the chair, {@chair}, isn't on the roll" }
}

// Names the member whose proxy it is, even if the fault is in its holder.
pub data InvalidProxy { member: Text }

InvalidProxy is Shown {
  fn text(self) -> Text {
    "{@member}'s proxy has to be between two members of the roll, and can't be held by the chair"
  }
}

// A name that's on the roll twice is one member. A chair who isn't on it is refused here, so that
// settling a paper can only fail as its lookups do.
//
// The quorum has no default, since one of 0 would decide whatever an earlier sitting left open.
pub fn Sitting.new(roll: [Text], quorum: Size, take chair: Text? = none) -> Sitting
    fails UnknownChair {
  claim fails == (chair is some(name) and not roll.has(name))
  claim if succeeds {
    result.roll == roll and result.quorum == quorum and result.chair == chair
  }

  claim if succeeds { result.proxies.is_empty() }

  if chair is some(name) and not roll.has(name) { fail UnknownChair { chair: name } }
  Sitting { roll, quorum, chair, proxies: Map() }
}

// Returns the same sitting with just these proxies. Each key is a member, and its value is the
// member who holds their proxy.
pub fn Sitting.with_proxies(self, take proxies: Map<Text, Text>) -> Sitting fails InvalidProxy {
  claim succeeds == every member, holder in proxies { may_hold(holder, member, @roll, @chair) }
  claim if fails InvalidProxy(failure) {
    proxies.get(failure.member) is some(holder)
      and not may_hold(holder, failure.member, @roll, @chair)
  }

  claim if succeeds { identical(result, Sitting { ..self, proxies }) }

  members = Set.of(@roll)
  for member, holder in proxies {
    if member == holder or not members.has(member) or not members.has(holder) or @is_chair(holder) {
      fail InvalidProxy { member }
    }
  }

  Sitting { ..self, proxies }
}

fn Sitting.plain(roll: [Text]) -> Sitting {
  claim result.roll == roll and result.quorum == 0 and result.chair is none
  claim result.proxies.is_empty()

  Sitting { roll, quorum: 0, chair: none, proxies: Map() }
}

fn Sitting.is_chair(self, member: Str) -> Bool { @chair is some(chair) and chair == member }

spec fn may_hold(holder: Text, member: Text, roll: [Text], chair: Text?) -> Bool {
  roll.has(member) and roll.has(holder) and holder != member and chair != holder
}
