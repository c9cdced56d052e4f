// Helpers for the tests of sittings, in a house of five.

import divisions { Paper, Question, Report, Sitting, Vote }

pub const roll: List<Text> = ["Ann", "Bob", "Cat", "Dan", "Eve"]

// What the office has recorded about one question.
pub data Recorded {
  on: Text,
  ayes: List<Text> = [],
  noes: List<Text> = [],
  ineligible: List<Text> = [],
}

pub fn vote_in(records: [Recorded], member: Str, question: Str) -> Vote? {
  recorded = try records.first_where(record => record.on == question)
  if recorded.ayes.has(member) { :aye } else if recorded.noes.has(member) { :no } else { none }
}

pub fn is_eligible_in(records: [Recorded], member: Str, question: Str) -> Bool {
  not records.any(record => record.on == question and record.ineligible.has(member))
}

pub fn settle(questions: [Question], sitting: Sitting, records: [Recorded]) -> Report {
  Paper.load(questions).settle_at(
    sitting,
    (member, question) => vote_in(records, member, question),
    (member, question) => is_eligible_in(records, member, question),
  )
}

// Describes each vote that was set aside, as in "A Eve aye member_ineligible".
pub fn set_aside(report: Report) -> List<Text> {
  report.set_aside().map(entry => {
    "{entry.question} {entry.member} {entry.vote.name} {entry.reason.name}"
  })
}
