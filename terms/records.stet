// What it means for votes to match the office's records. Only proofs use this.

part of divisions

// The member recorded no vote on the question, and their holder recorded one and is eligible on it.
spec fn has_proxy_vote<E>(
  member: Text,
  question: Str,
  sitting: Sitting,
  vote_of: readonly fn(member: Str, question: Str) -> Vote? fails E,
  is_eligible: readonly fn(member: Str, question: Str) -> Bool fails E,
) -> Bool {
  (vote_of(member, question) returns own and own is none)
    and sitting.proxies.get(member) is some(holder)
    and vote_of(holder, question) returns some(_)
    and (is_eligible(holder, question) returns answer and answer)
}

// It's the member's own recorded vote, or else the one that their holder recorded and cast for
// them.
spec fn is_cast<E>(
  member: Text,
  vote: Vote,
  cast_by: Text?,
  question: Str,
  sitting: Sitting,
  vote_of: readonly fn(member: Str, question: Str) -> Vote? fails E,
  is_eligible: readonly fn(member: Str, question: Str) -> Bool fails E,
) -> Bool {
  if cast_by is some(holder) {
    sitting.proxies.get(member) == holder
      and has_proxy_vote(member, question, sitting, vote_of, is_eligible)
      and (vote_of(holder, question) returns recorded and recorded == vote)
  } else {
    vote_of(member, question) returns recorded and recorded == vote
  }
}

// The ballots are just those that the roll's members recorded on the question, or had cast for
// them.
spec fn ballots_match_records<E>(
  ballots: [Ballot],
  question: Str,
  sitting: Sitting,
  vote_of: readonly fn(member: Str, question: Str) -> Vote? fails E,
  is_eligible: readonly fn(member: Str, question: Str) -> Bool fails E,
) -> Bool {
  opaque

  (every ballot in ballots {
    sitting.roll.has(ballot.member)
      and is_cast(
        ballot.member, ballot.vote, ballot.cast_by, question, sitting, vote_of, is_eligible,
      )
      and (is_eligible(ballot.member, question) returns answer and answer == ballot.is_eligible)
  })
    and every member in sitting.roll {
      vote_of(member, question) returns vote
        and if vote is not none or has_proxy_vote(member, question, sitting, vote_of, is_eligible) {
          any ballot in ballots { ballot.member == member }
        }
    }
}

// A lookup that's needed for the members' own votes on the question fails like this.
spec fn is_own_vote_failure<E>(
  failure: E,
  question: Str,
  roll: [Text],
  vote_of: readonly fn(member: Str, question: Str) -> Vote? fails E,
  is_eligible: readonly fn(member: Str, question: Str) -> Bool fails E,
) -> Bool {
  any member in roll {
    (vote_of(member, question) fails cause and identical(cause, failure))
      or (vote_of(member, question) returns some(_)
        and is_eligible(member, question) fails other
        and identical(other, failure))
  }
}

// A lookup that the question needs at this sitting fails like this.
spec fn is_own_or_proxy_vote_failure<E>(
  failure: E,
  question: Str,
  sitting: Sitting,
  vote_of: readonly fn(member: Str, question: Str) -> Vote? fails E,
  is_eligible: readonly fn(member: Str, question: Str) -> Bool fails E,
) -> Bool {
  is_own_vote_failure(failure, question, sitting.roll, vote_of, is_eligible)
    or any member in sitting.roll {
      has_proxy_vote(member, question, sitting, vote_of, is_eligible)
        and is_eligible(member, question) fails cause
        and identical(cause, failure)
    }
}

// The question was settled at this sitting. It's decided by the House's rules, each recorded vote
// is counted or set aside as they say, and the votes are in the order of the roll, so none is
// repeated.
spec fn Division.is_settled_at<E>(
  self,
  question: Question,
  sitting: Sitting,
  vote_of: readonly fn(member: Str, question: Str) -> Vote? fails E,
  is_eligible: readonly fn(member: Str, question: Str) -> Bool fails E,
) -> Bool {
  @is_decided_by(question, sitting)
    and @listed_votes_match_records(sitting, vote_of, is_eligible)
    and @follows_roll(sitting.roll)
}

// The division has just the votes that the roll's members recorded or had cast for them, each in
// its right place.
spec fn Division.listed_votes_match_records<E>(
  self,
  sitting: Sitting,
  vote_of: readonly fn(member: Str, question: Str) -> Vote? fails E,
  is_eligible: readonly fn(member: Str, question: Str) -> Bool fails E,
) -> Bool {
  (every ballot in @counted {
    sitting.roll.has(ballot.member)
      and @admits(ballot.member, sitting)
      and is_cast(
        ballot.member, ballot.vote, ballot.cast_by, @question, sitting, vote_of, is_eligible,
      )
      and (is_eligible(ballot.member, @question) returns answer and answer)
  })
    and (every entry in @set_aside {
      entry.question == @question
        and sitting.roll.has(entry.member)
        and is_cast(
          entry.member, entry.vote, entry.cast_by, @question, sitting, vote_of, is_eligible,
        )
        and (is_eligible(entry.member, @question) returns answer
          and @is_true_reason(entry, answer, sitting))
    })
    and every member in sitting.roll {
      vote_of(member, @question) returns vote
        and if vote is not none
            or has_proxy_vote(member, @question, sitting, vote_of, is_eligible) {
              @lists(member)
            }
    }
}

spec fn Division.lists(self, member: Str) -> Bool {
  (any ballot in @counted { ballot.member == member })
    or any entry in @set_aside { entry.member == member }
}

proof fn records_are_kept<E>(
  division: Division,
  ballots: [Ballot],
  sitting: Sitting,
  vote_of: readonly fn(member: Str, question: Str) -> Vote? fails E,
  is_eligible: readonly fn(member: Str, question: Str) -> Bool fails E,
) {
  require ballots_match_records(ballots, division.question, sitting, vote_of, is_eligible)
  require division.accounts_for(ballots, sitting)
  claim division.listed_votes_match_records(sitting, vote_of, is_eligible)
}
