// What it means for votes to match the office's records. Only proofs use this.

part of divisions

// The ballots are just those that the members recorded on the question.
spec fn are_recorded<E>(
  ballots: [Ballot],
  question: Str,
  members: [Text],
  vote_of: readonly fn(member: Str, question: Str) -> Vote? fails E,
  is_eligible: readonly fn(member: Str, question: Str) -> Bool fails E,
) -> Bool {
  opaque

  (every ballot in ballots {
    members.has(ballot.member)
      and (vote_of(ballot.member, question) returns vote and vote == ballot.vote)
      and (is_eligible(ballot.member, question) returns answer and answer == ballot.is_eligible)
  })
    and every member in members {
      vote_of(member, question) returns vote
        and (vote is none or any ballot in ballots { ballot.member == member })
    }
}

// A lookup that the question needs fails like this.
spec fn is_failure_on<E>(
  failure: E,
  question: Str,
  roll: [Text],
  vote_of: readonly fn(member: Str, question: Str) -> Vote? fails E,
  is_eligible: readonly fn(member: Str, question: Str) -> Bool fails E,
) -> Bool {
  any member in roll {
    (vote_of(member, question) fails cause and identical(cause, failure))
      or (vote_of(member, question) returns some(_)
        and is_eligible(member, question) fails other
        and identical(other, failure))
  }
}

// The question was taken at this sitting. It's decided by the House's rules, each recorded vote is
// counted or set aside as they say, and the votes are in the order of the roll, so none is
// repeated.
spec fn Division.is_taken<E>(
  self,
  question: Question,
  sitting: Sitting,
  vote_of: readonly fn(member: Str, question: Str) -> Vote? fails E,
  is_eligible: readonly fn(member: Str, question: Str) -> Bool fails E,
) -> Bool {
  @is_decided_by(question, sitting)
    and @matches_records(sitting, vote_of, is_eligible)
    and @follows_roll(sitting.roll)
}

// The division has just the votes that the roll's members recorded, each in its right place.
spec fn Division.matches_records<E>(
  self,
  sitting: Sitting,
  vote_of: readonly fn(member: Str, question: Str) -> Vote? fails E,
  is_eligible: readonly fn(member: Str, question: Str) -> Bool fails E,
) -> Bool {
  (every ballot in @counted {
    sitting.roll.has(ballot.member)
      and @admits(ballot.member, sitting)
      and (vote_of(ballot.member, @question) returns vote and vote == ballot.vote)
      and (is_eligible(ballot.member, @question) returns answer and answer)
  })
    and (every entry in @set_aside {
      entry.question == @question
        and sitting.roll.has(entry.member)
        and (vote_of(entry.member, @question) returns vote and vote == entry.vote)
        and (is_eligible(entry.member, @question) returns answer
          and @is_true_reason(entry, answer, sitting))
    })
    and every member in sitting.roll {
      vote_of(member, @question) returns vote and (vote is none or @lists(member))
    }
}

spec fn Division.lists(self, member: Str) -> Bool {
  (any ballot in @counted { ballot.member == member })
    or any entry in @set_aside { entry.member == member }
}

proof fn records_are_kept<E>(
  division: Division,
  ballots: [Ballot],
  sitting: Sitting,
  vote_of: readonly fn(member: Str, question: Str) -> Vote? fails E,
  is_eligible: readonly fn(member: Str, question: Str) -> Bool fails E,
) {
  require are_recorded(ballots, division.question, sitting.roll, vote_of, is_eligible)
  require division.accounts_for(ballots, sitting)
  claim division.matches_records(sitting, vote_of, is_eligible)
}
