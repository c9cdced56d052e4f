// Short ways to say what a report should hold.

import divisions { Report, Total, Vote }

pub fn agreed(question: Str, ayes: Size, noes: Size) -> Total {
  Total { question, ayes, noes, is_agreed: true }
}

pub fn rejected(question: Str, ayes: Size, noes: Size) -> Total {
  Total { question, ayes, noes, is_agreed: false }
}

pub fn inquorate(question: Str, ayes: Size, noes: Size) -> Total {
  Total { question, ayes, noes, is_agreed: false, is_inquorate: true }
}

pub fn with_casting_vote(total: Total) -> Total { Total { ..total, has_casting_vote: true } }

// Describes each result, as in "A agreed".
pub fn outcomes(report: Report) -> List<Text> {
  report.divisions.map(division => "{division.question} {division.outcome.name}")
}

fn by(holder: Text?) -> Text {
  if holder is some(name) { " by {name}" } else { "" }
}

// Describes each vote that was counted, as in "A Bob aye", or "A Ann aye by Bob" for a proxy vote.
pub fn counted(report: Report) -> List<Text> {
  report.divisions.flat_map(division => division.counted.map(ballot => {
    "{division.question} {ballot.member} {ballot.vote.name}{by(ballot.cast_by)}"
  }))
}

// Describes each vote that was set aside, as in "A Eve aye member_ineligible".
pub fn set_aside(report: Report) -> List<Text> {
  report.set_aside().map(entry => {
    "{entry.question} {entry.member} {entry.vote.name}{by(entry.cast_by)} {entry.reason.name}"
  })
}

// Describes each recorded vote that the sitting missed, as in "A Rob no".
pub fn missed(
  report: Report,
  votes: Map<(Text, Text), Vote>,
  earlier: Report? = none,
) -> List<Text> {
  report.missed_votes(votes, earlier)
    .map(entry => { "{entry.question} {entry.member} {entry.vote.name}" })
}
