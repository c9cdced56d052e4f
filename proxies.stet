// Casts each holder's vote for the members whose proxies they hold.

part of divisions

// Returns the ballots that were recorded on a question, with each proxy vote at its member's place.
// A member who recorded a vote keeps it, and no proxy vote is cast for them.
fn with_proxy_votes<E>(
  recorded: [Ballot],
  question: Str,
  members: [Text],
  sitting: Sitting,
  is_eligible: readonly fn(member: Str, question: Str) -> Bool fails E,
) -> List<Ballot> fails E {
  proved require members.all_distinct(member => member)
  proved require recorded.all_distinct(ballot => ballot.member)
  claim if succeeds { result.all_distinct(ballot => ballot.member) }
  claim if succeeds { are_in_roll_order(result, members) }
  claim if succeeds {
    every ballot in result {
      members.has(ballot.member)
        and (recorded.has(ballot)
          or (copies_holder(ballot, recorded, sitting)
            and is_eligible(ballot.member, question) returns answer
            and answer == ballot.is_eligible))
    }
  }

  claim if succeeds {
    every member in members {
      if has_voted(member, recorded) or is_represented(member, recorded, sitting) {
        has_voted(member, result)
      }
    }
  }

  claim if fails failure {
    any member in members {
      is_represented(member, recorded, sitting)
        and is_eligible(member, question) fails cause
        and identical(cause, failure)
    }
  }

  // A proxy vote is never added to these, so it can't be passed on.
  by_member = Map.of(recorded, ballot => (ballot.member, ballot))

  var ballots = List<Ballot>()
  for at, member in members {
    invariant every ballot in ballots { members[..at].has(ballot.member) }
    invariant every done in members[..at] {
      if has_voted(done, recorded) or is_represented(done, recorded, sitting) {
        has_voted(done, ballots)
      }
    }

    if by_member.get(member) is some(own) {
      ballots.push(own)
    } else if sitting.proxies.get(member) is some(holder)
        and by_member.get(holder) is some(holders)
        and holders.is_eligible {
      ballots.push(Ballot {
        member,
        vote: holders.vote,
        is_eligible: is_eligible(member, question),
        cast_by: holder,
      })
    }
  }

  ballots
}

spec fn has_voted(member: Text, ballots: [Ballot]) -> Bool {
  any ballot in ballots { ballot.member == member }
}

// The member has no ballot of their own, and their holder has one and is eligible.
spec fn is_represented(member: Text, recorded: [Ballot], sitting: Sitting) -> Bool {
  not has_voted(member, recorded) and any own in recorded {
    sitting.proxies.get(member) == own.member and own.is_eligible
  }
}

spec fn copies_holder(ballot: Ballot, recorded: [Ballot], sitting: Sitting) -> Bool {
  is_represented(ballot.member, recorded, sitting)
    and ballot.cast_by == sitting.proxies.get(ballot.member)
    and any own in recorded { ballot.cast_by == own.member and ballot.vote == own.vote }
}
