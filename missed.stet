// Finds the votes in the office's records that a sitting neither counted nor set aside.

part of divisions

// A recorded vote that's in no total and no set-aside record. Its id and name are as recorded.
pub data MissedVote { question: Text, member: Text, vote: Vote }

// Returns each of a sitting's recorded votes that it neither counted nor set aside, in the order of
// `votes`. Each key is a member and an id.
//
// `earlier` is the report that the sitting resumed, or none if it was the first. It has no default,
// since without it an earlier day's vote on a final question would be taken for this day's.
pub fn Report.missed_votes(
  self,
  votes: Map<(Text, Text), Vote>,
  earlier: read Report?,
) -> List<MissedVote> {
  var listed = Map.of(@divisions, division => (division.question, division.own_votes()))
  if earlier is some(report) {
    for division in report.divisions {
      if division.outcome.is_final { listed.swap_remove(division.question) }
    }
  }

  votes.filter_map(((member, question), vote) => {
    if listed.get(question)?.get(member) == vote { return none }
    MissedVote { question, member, vote }
  })
}

// Returns each member's own vote, whether it was counted or set aside. A proxy vote isn't in the
// office's records, so it mustn't be taken for one that is.
fn Division.own_votes(self) -> Map<Text, Vote> {
  var votes = Map<Text, Vote>()
  for ballot in @counted {
    if ballot.cast_by is none { votes[ballot.member] = ballot.vote }
  }

  for entry in @set_aside {
    if entry.cast_by is none { votes[entry.member] = entry.vote }
  }

  votes
}
