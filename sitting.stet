// A day's sitting: who may have voted, and the House's rules for that day.

part of divisions

pub type Sitting {
  // Everyone who may have recorded a vote, whether or not they're eligible.
  pub readonly roll: List<Text>,
  // The fewest counted votes that can decide a question, leaving out the chair's.
  pub readonly quorum: Size,
  // The chair's vote is counted only as a casting vote.
  pub readonly chair: Text?,
  // For each member who has a proxy, who holds it.
  pub readonly proxies: Map<Text, Text>,
}
  claim if @chair is some(chair) { @roll.has(chair) }
  claim every member, holder in @proxies { may_hold(holder, member, @roll, @chair) }

pub data UnknownChair { chair: Text }

UnknownChair is Shown {
  fn text(self) -> Text { "the chair, {@chair}, isn't on the roll" }
}

// A line of the office's register of proxies.
pub data Proxy { member: Text, holder: Text }

// Names the member whose proxy it is, even if the fault is in its holder.
pub data InvalidProxy {
  member: Text,
  // Whether the register lists them with different holders, whatever else is wrong.
  has_several_holders: Bool = false,
}

InvalidProxy is Shown {
  fn text(self) -> Text {
    if @has_several_holders {
      return "{@member}'s proxy is listed with more than one holder"
    }

    "{@member}'s proxy has to be between two members of the roll, and can't be held by the chair"
  }
}

// A name that's on the roll twice is one member. A chair who isn't on it is refused here, so that
// settling a paper can only fail as its lookups do.
//
// The quorum has no default, since one of 0 would decide whatever an earlier sitting left open.
pub fn Sitting.new(roll: [Text], quorum: Size, take chair: Text? = none) -> Sitting
    fails UnknownChair {
  claim fails == (chair is some(name) and not roll.has(name))
  claim if succeeds {
    result.roll == roll and result.quorum == quorum and result.chair == chair
  }

  claim if succeeds { result.proxies.is_empty() }

  if chair is some(name) and not roll.has(name) { fail UnknownChair { chair: name } }
  Sitting { roll, quorum, chair, proxies: Map() }
}

// Returns the same sitting with just the register's proxies. The same line twice is one proxy. Of
// several members with invalid proxies, it names the first to appear as a line's member.
pub fn Sitting.with_proxies(self, register: [Proxy]) -> Sitting fails InvalidProxy {
  claim succeeds == every line in register { @accepts(line, register) }
  claim if fails InvalidProxy(failure) {
    failure.has_several_holders == has_several_holders(failure.member, register)
      and any at, line in register {
        line.member == failure.member
          and not @accepts(line, register)
          and every before in 0..at { @accepts(register[before], register) }
      }
  }

  claim if succeeds {
    identical(result, Sitting { ..self, proxies: result.proxies })
  }

  claim if succeeds {
    (every line in register { result.proxies.get(line.member) == line.holder })
      and every member, holder in result.proxies { register.has(Proxy { member, holder }) }
  }

  // This keeps one holder for each member, so a line that differs from it shows a second.
  proxies = Map.of(register, line => (line.member, line.holder))
  contested =
    Set.of(register.filter(line => proxies[line.member] != line.holder).map(line => line.member))
  members = Set.of(@roll)
  for at, line in register {
    invariant every before in 0..at { @accepts(register[before], register) }

    (member, holder) = (line.member, line.holder)
    if contested.has(member) { fail InvalidProxy { member, has_several_holders: true } }
    if member == holder or not members.has(member) or not members.has(holder) or @is_chair(holder) {
      fail InvalidProxy { member }
    }
  }

  Sitting { ..self, proxies }
}

fn Sitting.plain(roll: [Text]) -> Sitting {
  claim result.roll == roll and result.quorum == 0 and result.chair is none
  claim result.proxies.is_empty()

  Sitting { roll, quorum: 0, chair: none, proxies: Map() }
}

fn Sitting.is_chair(self, member: Str) -> Bool { @chair is some(chair) and chair == member }

spec fn may_hold(holder: Text, member: Text, roll: [Text], chair: Text?) -> Bool {
  roll.has(member) and roll.has(holder) and holder != member and chair != holder
}

spec fn has_several_holders(member: Text, register: [Proxy]) -> Bool {
  any one in register {
    any other in register {
      one.member == member and other.member == member and one.holder != other.holder
    }
  }
}

// The line is valid in itself, and no other gives its member a different holder.
spec fn Sitting.accepts(self, line: Proxy, register: [Proxy]) -> Bool {
  may_hold(line.holder, line.member, @roll, @chair)
    and not has_several_holders(line.member, register)
}
