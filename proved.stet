// The rules about votes, from the office's records to the report. Users can't import this file.
//
// A proof can't know that a caller's lookup will give the same answer twice, so here the lookups
// read Records, which can hold any answers at all, and either can fail on any member and question.

must be proved

import ./divisions { Division, MissedVote, Paper, Proxy, Report, Sitting, Vote }

// Each key is a member and a question.
pub data Records {
  votes: Map<(Text, Text), Vote>,
  eligible: Set<(Text, Text)>,
  unreadable: Set<Unreadable>,
}

pub type Lookup = vote | eligibility

// A call of one lookup that fails, and what it fails with.
pub data Unreadable { lookup: Lookup, member: Text, question: Text }

fn Records.vote_of(self, member: Str, question: Str) -> Vote? { @votes.get((member, question)) }

fn Records.is_eligible(self, member: Str, question: Str) -> Bool {
  @eligible.has((member, question))
}

fn Records.is_readable(self, lookup: Lookup, member: Str, question: Str) -> Bool {
  not @unreadable.has(Unreadable { lookup, member, question })
}

fn Records.check_readable(self, lookup: Lookup, member: Str, question: Str) fails Unreadable {
  if not @is_readable(lookup, member, question) { fail Unreadable { lookup, member, question } }
}

fn Records.read_vote(self, member: Str, question: Str) -> Vote? fails Unreadable {
  @check_readable(:vote, member, question)
  @vote_of(member, question)
}

fn Records.read_eligibility(self, member: Str, question: Str) -> Bool fails Unreadable {
  @check_readable(:eligibility, member, question)
  @is_eligible(member, question)
}

// The two functions after this one get the rules about votes from `are_kept_in`, but here they're
// written out. `settle` takes no Sitting to give that term, and these are SPEC.md's rules as they
// stand with no chair or proxies, so a slip in `vote_for` or `must_count` can't weaken them.
pub fn settle_from(paper: Paper, roll: [Text], records: Records) -> Report fails Unreadable {
  // Unless a lookup fails, each question gets a result.
  claim never panics
  claim if records.unreadable.is_empty() { succeeds }
  claim if succeeds {
    result.divisions.size == paper.questions.size
      and every at, division in result.divisions { division.question == paper.questions[at].id }
  }

  // With no quorum, no chair and no special majority, the greater side wins, and a tie is rejected.
  claim if succeeds {
    every at, division in result.divisions {
      division.outcome is :agreed | :rejected | :lapsed
        and not division.has_casting_vote
        and if paper.questions[at].least_ayes == 0 and paper.questions[at].least_share is none {
          (division.outcome == :agreed) == (division.ayes > division.noes)
        }
    }
  }

  // A record that can't be read is never taken for an abstention, or for an ineligible member.
  claim if succeeds {
    every question in paper.questions {
      every member in roll {
        records.is_readable(:vote, member, question.id)
          and (records.vote_of(member, question.id) is none
            or records.is_readable(:eligibility, member, question.id))
      }
    }
  }

  // A failure is a lookup's own, about a record that's needed.
  claim if fails Unreadable(failure) {
    records.unreadable.has(failure)
      and roll.has(failure.member)
      and (any question in paper.questions { question.id == failure.question })
      and (failure.lookup == :vote or records.vote_of(failure.member, failure.question) is not none)
  }

  // Only the recorded votes of eligible members are counted.
  claim if succeeds {
    every division in result.divisions {
      every ballot in division.counted {
        roll.has(ballot.member)
          and records.vote_of(ballot.member, division.question) == ballot.vote
          and records.is_eligible(ballot.member, division.question)
          and ballot.cast_by is none
      }
    }
  }

  // No vote is lost. It's counted if its question was put and its member was eligible, and
  // otherwise it's set aside.
  claim if succeeds {
    every division in result.divisions {
      every member in roll {
        if records.vote_of(member, division.question) is some(vote) {
          if division.outcome != :lapsed and records.is_eligible(member, division.question) {
            any ballot in division.counted { ballot.member == member and ballot.vote == vote }
          } else {
            any entry in division.set_aside { entry.member == member and entry.vote == vote }
          }
        }
      }
    }
  }

  // Each vote that's set aside was really recorded, and the reason that's given is true.
  claim if succeeds {
    every division in result.divisions {
      every entry in division.set_aside {
        entry.question == division.question
          and roll.has(entry.member)
          and records.vote_of(entry.member, entry.question) == entry.vote
          and entry.cast_by is none
          and match entry.reason {
            :question_lapsed => division.outcome == :lapsed
            :member_ineligible =>
              division.outcome != :lapsed and not records.is_eligible(entry.member, entry.question)
            :question_held | :casting_vote_not_needed => false
          }
      }
    }
  }

  paper.settle(
    roll,
    (member, question) => records.read_vote(member, question),
    (member, question) => records.read_eligibility(member, question),
  )
}

pub fn settle_at_from(paper: Paper, sitting: Sitting, records: Records) -> Report fails Unreadable {
  claim never panics
  claim if succeeds {
    result.divisions.size == paper.questions.size and every at, division in result.divisions {
      division.question == paper.questions[at].id and records.are_kept_in(division, sitting)
    }
  }

  claim if succeeds {
    every division in result.divisions { records.bear_out_proxies(division, sitting) }
  }

  claim if fails Unreadable(failure) {
    records.unreadable.has(failure)
      and sitting.roll.has(failure.member)
      and (failure.lookup == :vote
        or records.vote_for(failure.member, failure.question, sitting) is not none)
      and any question in paper.questions { question.id == failure.question }
  }

  report = paper.settle_at(
    sitting,
    (member, question) => records.read_vote(member, question),
    (member, question) => records.read_eligibility(member, question),
  )

  // Whoever has a vote is listed, and what's listed is theirs, so each vote is kept.
  prove every division in report.divisions { records.bear_out_proxies(division, sitting) }
  prove every division in report.divisions { records.are_listed_in(division, sitting) }
  report
}

pub fn resume_from(report: Report, sitting: Sitting, records: Records) -> Report fails Unreadable {
  claim never panics
  claim if succeeds {
    result.divisions.size == report.divisions.size and every at, division in result.divisions {
      if report.divisions[at].outcome.is_final {
        division == report.divisions[at]
      } else {
        division.question == report.divisions[at].question
          and records.are_kept_in(division, sitting)
          and records.bear_out_proxies(division, sitting)
      }
    }
  }

  // Any record may be unreadable, so this shows that none about a final question is looked up.
  claim if fails Unreadable(failure) {
    records.unreadable.has(failure)
      and sitting.roll.has(failure.member)
      and (failure.lookup == :vote
        or records.vote_for(failure.member, failure.question, sitting) is not none)
      and any division in report.divisions {
        division.question == failure.question and not division.outcome.is_final
      }
  }

  resumed = report.resume(
    sitting,
    (member, question) => records.read_vote(member, question),
    (member, question) => records.read_eligibility(member, question),
  )

  // These are the same two steps as in `settle_at_from`.
  prove every at, division in resumed.divisions {
    report.divisions[at].outcome.is_final or records.bear_out_proxies(division, sitting)
  }

  prove every at, division in resumed.divisions {
    report.divisions[at].outcome.is_final or records.are_listed_in(division, sitting)
  }

  resumed
}

// A recorded vote is named just if its member isn't on the roll or its id isn't on the paper.
pub fn check_first(paper: Paper, sitting: Sitting, records: Records) -> List<MissedVote>
    fails Unreadable {
  claim if succeeds {
    every key, vote in records.votes {
      result.has(MissedVote { question: key.1, member: key.0, vote })
        != (sitting.roll.has(key.0) and any question in paper.questions { question.id == key.1 })
    }
  }

  settle_at_from(paper, sitting, records).missed_votes(records.votes, earlier: none)
}

// At a later sitting, so is each vote on a question that was already final.
pub fn check_later(earlier: Report, sitting: Sitting, records: Records) -> List<MissedVote>
    fails Unreadable {
  claim if succeeds {
    every key, vote in records.votes {
      result.has(MissedVote { question: key.1, member: key.0, vote })
        != (sitting.roll.has(key.0) and any division in earlier.divisions {
          division.question == key.1 and not division.outcome.is_final
        })
    }
  }

  resume_from(earlier, sitting, records).missed_votes(records.votes, earlier)
}

// Two registers with the same lines are both refused, or give each member the same holder.
pub proof fn register_order_is_ignored(sitting: Sitting, one: [Proxy], other: [Proxy]) {
  require every line: Proxy { one.has(line) == other.has(line) }
  claim if sitting.with_proxies(one) returns _ { not (sitting.with_proxies(other) fails _) }
  claim if sitting.with_proxies(one) returns first and sitting.with_proxies(other) returns second {
    every member: Text { first.proxies.get(member) == second.proxies.get(member) }
  }
}

// Each record that's needed was read. Each vote is counted or else set aside with a true reason,
// and none is made up.
spec fn Records.are_kept_in(self, division: Division, sitting: Sitting) -> Bool {
  question = division.question

  (every member in sitting.roll {
    @is_readable(:vote, member, question)
      and if @vote_for(member, question, sitting) is some(vote) {
        @is_readable(:eligibility, member, question)
          and if @must_count(member, division, sitting) {
            any ballot in division.counted { ballot.member == member and ballot.vote == vote }
          } else {
            any entry in division.set_aside { entry.member == member and entry.vote == vote }
          }
      }
  })
    and (every ballot in division.counted {
      sitting.roll.has(ballot.member)
        and @vote_for(ballot.member, question, sitting) == ballot.vote
        and @must_count(ballot.member, division, sitting)
    })
    and every entry in division.set_aside {
      entry.question == question
        and sitting.roll.has(entry.member)
        and @vote_for(entry.member, question, sitting) == entry.vote
        and not @must_count(entry.member, division, sitting)
        and match entry.reason {
          :question_lapsed => division.outcome == :lapsed
          :question_held => division.outcome == :held
          :member_ineligible => is_put(division) and not @is_eligible(entry.member, question)
          :casting_vote_not_needed => is_put(division)
            and @is_eligible(entry.member, question)
            and sitting.chair == entry.member
        }
    }
}

// Each member who has a vote is among those counted or those set aside. No claim uses this, since
// `are_kept_in` says more. It's a step toward that, without which the proofs take a far longer
// search.
spec fn Records.are_listed_in(self, division: Division, sitting: Sitting) -> Bool {
  every member in sitting.roll {
    if @vote_for(member, division.question, sitting) is not none {
      (any ballot in division.counted { ballot.member == member })
        or any entry in division.set_aside { entry.member == member }
    }
  }
}

// A member's own vote, or else their eligible holder's. With no proxies, it's just their own.
spec fn Records.vote_for(self, member: Text, question: Str, sitting: Sitting) -> Vote? {
  if @vote_of(member, question) is some(own) { return own }
  holder = try sitting.proxies.get(member)
  if @is_eligible(holder, question) { @vote_of(holder, question) } else { none }
}

// No vote is put in a member's name falsely, whether it's counted or set aside.
spec fn Records.bear_out_proxies(self, division: Division, sitting: Sitting) -> Bool {
  question = division.question

  (every ballot in division.counted {
    @bear_out(ballot.member, question, ballot.vote, ballot.cast_by, sitting)
  })
    and every entry in division.set_aside {
      @bear_out(entry.member, question, entry.vote, entry.cast_by, sitting)
    }
}

// Whoever is said to have cast the vote recorded that very vote. If that's a holder, they're the
// member's holder, they're eligible, they aren't the chair, and the member didn't vote.
spec fn Records.bear_out(
  self,
  member: Text,
  question: Str,
  vote: Vote,
  cast_by: Text?,
  sitting: Sitting,
) -> Bool {
  holder = cast_by else return @vote_of(member, question) == vote

  @vote_of(holder, question) == vote
    and sitting.proxies.get(member) == holder
    and @is_eligible(holder, question)
    and sitting.chair != holder
    and @vote_of(member, question) is none
}

spec fn is_put(division: Division) -> Bool { division.outcome is not :lapsed | :held }

// The chair's vote counts only if the others make a quorum and are tied.
spec fn Records.must_count(self, member: Text, division: Division, sitting: Sitting) -> Bool {
  ayes = division.counted.count(ballot => sitting.chair != ballot.member and ballot.vote == :aye)
  noes = division.counted.count(ballot => sitting.chair != ballot.member and ballot.vote == :no)

  is_put(division)
    and @is_eligible(member, division.question)
    and (sitting.chair != member or (ayes == noes and ayes + noes >= sitting.quorum))
}
