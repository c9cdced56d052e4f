// Checks the register of proxies, and casts each holder's vote for those whose proxies they hold.

part of divisions

// A line of the office's register of proxies.
pub data Proxy { member: Text, holder: Text }

// Names the member whose proxy it is, even if the fault is in its holder.
pub data InvalidProxy {
  member: Text,
  // Whether the register lists them with different holders, whatever else is wrong.
  has_several_holders: Bool = false,
}

InvalidProxy is Shown {
  fn text(self) -> Text {
    if @has_several_holders {
      return "{@member}'s proxy is listed with more than one holder"
    }

    "{@member}'s proxy has to be between two members of the roll, and can't be held by the chair"
  }
}

// Returns the same sitting with just the register's proxies. The same line twice is one proxy. Of
// several members with invalid proxies, it names the first to appear as a line's member.
pub fn Sitting.with_proxies(self, register: [Proxy]) -> Sitting fails InvalidProxy {
  claim succeeds == every line in register { @accepts(line, register) }
  claim if fails InvalidProxy(failure) {
    failure.has_several_holders == has_several_holders(failure.member, register)
      and any at, line in register {
        line.member == failure.member
          and not @accepts(line, register)
          and every before in 0..at { @accepts(register[before], register) }
      }
  }

  claim if succeeds {
    identical(result, Sitting { ..self, proxies: result.proxies })
  }

  claim if succeeds {
    (every line in register { result.proxies.get(line.member) == line.holder })
      and every member, holder in result.proxies { register.has(Proxy { member, holder }) }
  }

  // This keeps one holder for each member, so a line that differs from it shows a second.
  proxies = Map.of(register, line => (line.member, line.holder))
  contested =
    Set.of(register.filter(line => proxies[line.member] != line.holder).map(line => line.member))
  members = Set.of(@roll)
  for at, line in register {
    invariant every before in 0..at { @accepts(register[before], register) }

    (member, holder) = (line.member, line.holder)
    if contested.has(member) { fail InvalidProxy { member, has_several_holders: true } }
    if member == holder or not members.has(member) or not members.has(holder) or @is_chair(holder) {
      fail InvalidProxy { member }
    }
  }

  Sitting { ..self, proxies }
}

spec fn may_hold(holder: Text, member: Text, roll: [Text], chair: Text?) -> Bool {
  roll.has(member) and roll.has(holder) and holder != member and chair != holder
}

spec fn has_several_holders(member: Text, register: [Proxy]) -> Bool {
  any one in register {
    any other in register {
      one.member == member and other.member == member and one.holder != other.holder
    }
  }
}

// The line is valid in itself, and no other gives its member a different holder.
spec fn Sitting.accepts(self, line: Proxy, register: [Proxy]) -> Bool {
  may_hold(line.holder, line.member, @roll, @chair)
    and not has_several_holders(line.member, register)
}

// Returns the ballots that were recorded on a question, with each proxy vote at its member's place.
// A member who recorded a vote keeps it, and no proxy vote is cast for them.
fn with_proxy_votes<E>(
  recorded: [Ballot],
  question: Str,
  members: [Text],
  sitting: Sitting,
  is_eligible: readonly fn(member: Str, question: Str) -> Bool fails E,
) -> List<Ballot> fails E {
  proved require members.all_distinct(member => member)
  proved require recorded.all_distinct(ballot => ballot.member)
  claim if succeeds { result.all_distinct(ballot => ballot.member) }
  claim if succeeds { are_in_roll_order(result, members) }
  claim if succeeds {
    every ballot in result {
      members.has(ballot.member)
        and (recorded.has(ballot)
          or (copies_holder(ballot, recorded, sitting)
            and is_eligible(ballot.member, question) returns answer
            and answer == ballot.is_eligible))
    }
  }

  claim if succeeds {
    every member in members {
      if has_voted(member, recorded) or is_represented(member, recorded, sitting) {
        has_voted(member, result)
      }
    }
  }

  claim if fails failure {
    any member in members {
      is_represented(member, recorded, sitting)
        and is_eligible(member, question) fails cause
        and identical(cause, failure)
    }
  }

  // A proxy vote is never added to these, so it can't be passed on.
  by_member = Map.of(recorded, ballot => (ballot.member, ballot))

  var ballots = List<Ballot>()
  for at, member in members {
    invariant every ballot in ballots { members[..at].has(ballot.member) }
    invariant every done in members[..at] {
      if has_voted(done, recorded) or is_represented(done, recorded, sitting) {
        has_voted(done, ballots)
      }
    }

    if by_member.get(member) is some(own_ballot) {
      ballots.push(own_ballot)
    } else if sitting.proxies.get(member) is some(holder)
        and by_member.get(holder) is some(holder_ballot)
        and holder_ballot.is_eligible {
      ballots.push(Ballot {
        member,
        vote: holder_ballot.vote,
        is_eligible: is_eligible(member, question),
        cast_by: holder,
      })
    }
  }

  ballots
}

spec fn has_voted(member: Text, ballots: [Ballot]) -> Bool {
  any ballot in ballots { ballot.member == member }
}

// The member has no ballot of their own, and their holder has one and is eligible.
spec fn is_represented(member: Text, recorded: [Ballot], sitting: Sitting) -> Bool {
  not has_voted(member, recorded) and any own in recorded {
    sitting.proxies.get(member) == own.member and own.is_eligible
  }
}

spec fn copies_holder(ballot: Ballot, recorded: [Ballot], sitting: Sitting) -> Bool {
  is_represented(ballot.member, recorded, sitting)
    and ballot.cast_by == sitting.proxies.get(ballot.member)
    and any own in recorded { ballot.cast_by == own.member and ballot.vote == own.vote }
}
