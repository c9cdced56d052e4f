// The rules about votes, from the office's records to the report. Users can't import this file.
//
// A proof can't know that a caller's lookup will give the same answer twice, so here the lookups
// read Records, which can hold any answers at all, and either can fail on any member and question.

must be proved

import ./divisions { Paper, Report, Vote }

// Each key is a member and a question.
pub data Records {
  votes: Map<(Text, Text), Vote>,
  eligible: Set<(Text, Text)>,
  unreadable: Set<Unreadable>,
}

pub type Lookup = vote | eligibility

// A call of one lookup that fails, and what it fails with.
pub data Unreadable { lookup: Lookup, member: Text, question: Text }

fn Records.vote_of(self, member: Str, question: Str) -> Vote? { @votes.get((member, question)) }

fn Records.is_eligible(self, member: Str, question: Str) -> Bool {
  @eligible.has((member, question))
}

fn Records.is_readable(self, lookup: Lookup, member: Str, question: Str) -> Bool {
  not @unreadable.has(Unreadable { lookup, member, question })
}

fn Records.check_readable(self, lookup: Lookup, member: Str, question: Str) fails Unreadable {
  if not @is_readable(lookup, member, question) { fail Unreadable { lookup, member, question } }
}

pub fn settle_from(paper: Paper, roll: [Text], records: Records) -> Report fails Unreadable {
  // Unless a lookup fails, each question gets a result.
  claim never panics
  claim if records.unreadable.is_empty() { succeeds }
  claim if succeeds {
    result.divisions.size == paper.questions.size
      and every at, division in result.divisions { division.question == paper.questions[at].id }
  }

  // A record that can't be read is never taken for an abstention, or for an ineligible member.
  claim if succeeds {
    every question in paper.questions {
      every member in roll {
        records.is_readable(:vote, member, question.id)
          and (records.vote_of(member, question.id) is none
            or records.is_readable(:eligibility, member, question.id))
      }
    }
  }

  // A failure is a lookup's own, about a record that's needed.
  claim if fails Unreadable(failure) {
    records.unreadable.has(failure)
      and roll.has(failure.member)
      and (any question in paper.questions { question.id == failure.question })
      and (failure.lookup == :vote or records.vote_of(failure.member, failure.question) is not none)
  }

  // Only the recorded votes of eligible members are counted.
  claim if succeeds {
    every division in result.divisions {
      every ballot in division.counted {
        roll.has(ballot.member)
          and records.vote_of(ballot.member, division.question) == ballot.vote
          and records.is_eligible(ballot.member, division.question)
      }
    }
  }

  // No vote is lost. It's counted if its question was put and its member was eligible, and
  // otherwise it's set aside.
  claim if succeeds {
    every division in result.divisions {
      every member in roll {
        if records.vote_of(member, division.question) is some(vote) {
          if division.outcome != :lapsed and records.is_eligible(member, division.question) {
            any ballot in division.counted { ballot.member == member and ballot.vote == vote }
          } else {
            any entry in division.set_aside { entry.member == member and entry.vote == vote }
          }
        }
      }
    }
  }

  // Each vote that's set aside was really recorded, and the reason that's given is true.
  claim if succeeds {
    every division in result.divisions {
      every entry in division.set_aside {
        entry.question == division.question
          and roll.has(entry.member)
          and records.vote_of(entry.member, entry.question) == entry.vote
          and match entry.reason {
            :question_lapsed => division.outcome == :lapsed
            :member_ineligible =>
              division.outcome != :lapsed and not records.is_eligible(entry.member, entry.question)
            :question_held | :casting_vote_not_needed => false
          }
      }
    }
  }

  paper.settle(
    roll,
    (member, question) => {
      records.check_readable(:vote, member, question)
      records.vote_of(member, question)
    },
    (member, question) => {
      records.check_readable(:eligibility, member, question)
      records.is_eligible(member, question)
    },
  )
}
