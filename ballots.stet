// Reads the votes on one question from the office's lookups.

part of divisions

pub type Vote = aye | no

// A member's vote, and whether they were eligible to vote on that question. If it's a proxy vote,
// `cast_by` is the holder who recorded it.
pub data Ballot { member: Text, vote: Vote, is_eligible: Bool, cast_by: Text? = none }

// Returns a ballot for each member who voted on the question, or has a proxy vote on it.
fn read_own_and_proxy_ballots<E>(
  question: Str,
  members: [Text],
  sitting: Sitting,
  vote_of: readonly fn(member: Str, question: Str) -> Vote? fails E,
  is_eligible: readonly fn(member: Str, question: Str) -> Bool fails E,
) -> List<Ballot> fails E {
  proved require members.all_distinct(member => member)
  proved require every member in members { sitting.roll.has(member) }
  proved require every member in sitting.roll { members.has(member) }
  claim if succeeds { result.all_distinct(ballot => ballot.member) }
  claim if succeeds { are_in_roll_order(result, members) }
  claim if succeeds {
    ballots_match_records(result, question, sitting, vote_of, is_eligible)
  }

  claim if fails failure {
    is_own_or_proxy_vote_failure(failure, question, sitting, vote_of, is_eligible)
  }

  own_ballots = read_own_ballots(question, members, vote_of, is_eligible)
  if sitting.proxies.is_empty() { return own_ballots }
  with_proxy_votes(own_ballots, question, members, sitting, is_eligible)
}

// Returns a ballot for each member who voted on the question.
fn read_own_ballots<E>(
  question: Str,
  members: [Text],
  vote_of: readonly fn(member: Str, question: Str) -> Vote? fails E,
  is_eligible: readonly fn(member: Str, question: Str) -> Bool fails E,
) -> List<Ballot> fails E {
  proved require members.all_distinct(member => member)
  claim if succeeds { result.all_distinct(ballot => ballot.member) }
  claim if succeeds { are_in_roll_order(result, members) }
  claim if fails failure {
    is_own_vote_failure(failure, question, members, vote_of, is_eligible)
  }

  claim if succeeds {
    every ballot in result {
      members.has(ballot.member)
        and ballot.cast_by is none
        and (vote_of(ballot.member, question) returns vote and vote == ballot.vote)
        and (is_eligible(ballot.member, question) returns answer and answer == ballot.is_eligible)
    }
  }

  claim if succeeds {
    every member in members {
      vote_of(member, question) returns vote
        and (vote is none or any ballot in result { ballot.member == member })
    }
  }

  var ballots = List<Ballot>()
  for at, member in members {
    invariant every done in members[..at] {
      vote_of(done, question) returns vote
        and (vote is none or any ballot in ballots { ballot.member == done })
    }

    invariant every ballot in ballots { members[..at].has(ballot.member) }

    vote = vote_of(member, question) else continue
    ballots.push(Ballot { member, vote, is_eligible: is_eligible(member, question) })
  }

  ballots
}
