// Settles the questions on a deferred-division ballot paper, in dependency order.

pub module

must be proved
must only panic explicitly

// Loading a paper.
part paper
part conditions
part impossible
part majority
part edges
part order

// Settling it at a sitting.
part sitting
part proxies
part ballots
part settling
part holds
part count
part outcome

// What's published.
part report
part missed

// The terms that the claims use, and their lemmas.
part terms/faults
part terms/results
part terms/counting
part terms/records
part terms/roll_order

// Settles every question on the paper, at a sitting with no quorum, chair or proxies.
//
// The roll has to name everyone who may have recorded a vote, whether or not they're eligible. A
// name that's on it twice is one member. Each lookup is asked at most once about a member and a
// question, and `vote_of` returns none if the member didn't vote. If a lookup fails, so does this.
pub fn Paper.settle<E>(
  self,
  roll: [Text],
  vote_of: readonly fn(member: Str, question: Str) -> Vote? fails E,
  is_eligible: readonly fn(member: Str, question: Str) -> Bool fails E,
) -> Report fails E {
  claim if succeeds { result.is_of(self) }
  claim if succeeds {
    every at, division in result.divisions {
      division.is_settled_at(@questions[at], Sitting.plain(roll), vote_of, is_eligible)
    }
  }

  // With no quorum, nothing is left open.
  claim if succeeds {
    every division in result.divisions { division.outcome.is_final }
  }

  claim if fails failure {
    any question in @questions {
      is_own_vote_failure(failure, question.id, roll, vote_of, is_eligible)
    }
  }

  report = @settle_at(Sitting.plain(roll), vote_of, is_eligible)
  prove every division in report.divisions { division.outcome != :inquorate }
  proof holds_begin_with_inquorate(report.divisions, self, report.divisions.size)
  report
}

// Settles the paper by a sitting's rules. The lookups are used as they are by `settle`.
pub fn Paper.settle_at<E>(
  self,
  sitting: Sitting,
  vote_of: readonly fn(member: Str, question: Str) -> Vote? fails E,
  is_eligible: readonly fn(member: Str, question: Str) -> Bool fails E,
) -> Report fails E {
  claim if succeeds { result.is_of(self) }
  claim if succeeds {
    every at, division in result.divisions {
      division.is_settled_at(@questions[at], sitting, vote_of, is_eligible)
    }
  }

  claim if fails failure {
    any question in @questions {
      is_own_or_proxy_vote_failure(failure, question.id, sitting, vote_of, is_eligible)
    }
  }

  @settle_remaining([], sitting, vote_of, is_eligible)
}

// Returns a new report of the whole paper. Final results stand, and nothing about them is looked
// up. Open questions are settled afresh, from this sitting's votes alone.
pub fn Report.resume<E>(
  self,
  sitting: Sitting,
  vote_of: readonly fn(member: Str, question: Str) -> Vote? fails E,
  is_eligible: readonly fn(member: Str, question: Str) -> Bool fails E,
) -> Report fails E {
  claim if succeeds { result.divisions.size == @divisions.size }

  // It's a report of the same paper, by the same rules about holds and lapses.
  claim if succeeds {
    every paper: Paper {
      if @is_of(paper) { result.is_of(paper) }
    }
  }

  // A final result never changes, and an open one owes nothing to an earlier sitting's votes.
  claim if succeeds {
    every at, division in result.divisions {
      if @divisions[at].outcome.is_final {
        division == @divisions[at]
      } else {
        @unfinished is some(paper)
          and division.question == @divisions[at].question
          and division.is_settled_at(paper.questions[at], sitting, vote_of, is_eligible)
      }
    }
  }

  // Only a lookup about an open question can stop it.
  claim if fails failure {
    any division in @divisions {
      not division.outcome.is_final
        and is_own_or_proxy_vote_failure(failure, division.question, sitting, vote_of, is_eligible)
    }
  }

  paper = @unfinished else return self
  paper.settle_remaining(@divisions, sitting, vote_of, is_eligible)
}
