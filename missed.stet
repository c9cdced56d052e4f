// Finds the votes in the office's records that a sitting neither counted nor set aside.

part of divisions

// A recorded vote that's in no total and no set-aside record. Its id and name are as recorded.
pub data MissedVote { question: Text, member: Text, vote: Vote }

// Returns each of a sitting's recorded votes that it neither counted nor set aside, in the order of
// `votes`. Each key is a member and an id.
//
// `earlier` is the report that the sitting resumed, or none if it was the first. It has no default,
// since without it an earlier day's vote on a final question would be taken for this day's.
pub fn Report.missed_votes(
  self,
  votes: Map<(Text, Text), Vote>,
  earlier: read Report?,
) -> List<MissedVote> {
  claim every entry in result {
    votes.get((entry.member, entry.question)) == entry.vote
      and not @newly_lists(entry.member, entry.question, entry.vote, earlier)
  }

  claim every key, vote in votes {
    @newly_lists(key.0, key.1, vote, earlier)
      or result.has(MissedVote { question: key.1, member: key.0, vote })
  }

  listed = @newly_listed_votes(earlier)
  var missed = List<MissedVote>()
  for (member, question), vote in votes {
    invariant every entry in missed {
      votes.get((entry.member, entry.question)) == entry.vote
        and not @newly_lists(entry.member, entry.question, entry.vote, earlier)
    }

    invariant every key, side in votes {
      _rest.has(key)
        or @newly_lists(key.0, key.1, side, earlier)
        or missed.has(MissedVote { question: key.1, member: key.0, vote: side })
    }

    if not (listed.get(question) is some(own) and own.has((member, vote))) {
      missed.push(MissedVote { question, member, vote })
    }
  }

  missed
}

// For each question that wasn't already final, returns the members' own votes that are listed.
fn Report.newly_listed_votes(self, earlier: read Report?) -> Map<Text, Set<(Text, Vote)>> {
  claim every member: Text, question: Text, vote: Vote {
    (result.get(question) is some(own) and own.has((member, vote)))
      == @newly_lists(member, question, vote, earlier)
  }

  already_final = if earlier is some(report) { report.final_questions() } else { Set() }
  var listed = Map<Text, Set<(Text, Vote)>>()
  for at, division in @divisions {
    invariant every member: Text, question: Text, vote: Vote {
      (listed.get(question) is some(own) and own.has((member, vote)))
        == (not already_final.has(question) and any done in @divisions[..at] {
          done.question == question and done.has_own_vote(member, vote)
        })
    }

    if not already_final.has(division.question) { listed[division.question] = division.own_votes() }
  }

  listed
}

fn Report.final_questions(self) -> Set<Text> {
  claim every question: Text { result.has(question) == was_final(question, self) }

  Set.of(@divisions.filter_map(division => {
    if not division.outcome.is_final { return none }
    division.question
  }))
}

// Returns each member's own vote, whether it was counted or set aside. A proxy vote isn't in the
// office's records, so it mustn't be taken for one that is.
fn Division.own_votes(self) -> Set<(Text, Vote)> {
  claim every member: Text, vote: Vote { result.has((member, vote)) == @has_own_vote(member, vote) }

  counted = @counted.filter_map(ballot => {
    if ballot.cast_by is not none { return none }
    (ballot.member, ballot.vote)
  })

  set_aside = @set_aside.filter_map(entry => {
    if entry.cast_by is not none { return none }
    (entry.member, entry.vote)
  })

  Set.of(counted + set_aside)
}

spec fn Division.has_own_vote(self, member: Text, vote: Vote) -> Bool {
  (any ballot in @counted {
    ballot.member == member and ballot.vote == vote and ballot.cast_by is none
  })
    or any entry in @set_aside {
      entry.member == member and entry.vote == vote and entry.cast_by is none
    }
}

// The sitting that followed `earlier` listed this vote, as counted or as set aside.
spec fn Report.newly_lists(
  self,
  member: Text,
  question: Text,
  vote: Vote,
  earlier: read Report?,
) -> Bool {
  not was_final(question, earlier) and any division in @divisions {
    division.question == question and division.has_own_vote(member, vote)
  }
}

spec fn was_final(question: Text, earlier: read Report?) -> Bool {
  earlier is some(report) and any division in report.divisions {
    division.question == question and division.outcome.is_final
  }
}
