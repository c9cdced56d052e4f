// A house of five, its records, and short ways to run its sittings.
// `settle`, `settle_at` and `resume` each make the package's call of the same name.

import divisions { Paper, Proxy, Question, Report, Sitting, Vote }
import ./papers { after }

pub const roll: List<Text> = ["Ann", "Bob", "Cat", "Dan", "Eve"]

// What the office has recorded about one question.
pub data Recorded {
  on: Text,
  ayes: List<Text> = [],
  noes: List<Text> = [],
  ineligible: List<Text> = [],
}

fn vote_in(records: [Recorded], member: Str, question: Str) -> Vote? {
  recorded = try records.first_where(record => record.on == question)
  if recorded.ayes.has(member) { :aye } else if recorded.noes.has(member) { :no } else { none }
}

fn is_eligible_in(records: [Recorded], member: Str, question: Str) -> Bool {
  not records.any(record => record.on == question and record.ineligible.has(member))
}

// The same records, keyed by member and id.
pub fn votes_in(records: [Recorded]) -> Map<(Text, Text), Vote> {
  var votes = Map<(Text, Text), Vote>()
  for record in records {
    for member in record.ayes { votes[(member, record.on)] = :aye }
    for member in record.noes { votes[(member, record.on)] = :no }
  }

  votes
}

// Each pair is a member and their holder.
pub fn sitting_with(proxies: List<(Text, Text)>, quorum: Size = 0, chair: Text? = none) -> Sitting {
  Sitting(roll, quorum, chair)
    .with_proxies(proxies.map(((member, holder)) => Proxy { member, holder }))
}

pub fn settle(questions: [Question], members: [Text], records: [Recorded]) -> Report {
  Paper.load(questions).settle(
    members,
    (member, question) => vote_in(records, member, question),
    (member, question) => is_eligible_in(records, member, question),
  )
}

pub fn settle_at(questions: [Question], sitting: Sitting, records: [Recorded]) -> Report {
  Paper.load(questions).settle_at(
    sitting,
    (member, question) => vote_in(records, member, question),
    (member, question) => is_eligible_in(records, member, question),
  )
}

// What a lookup fails with.
pub data Unreadable { member: Text, question: Text }

// Any lookup about a question that's `unreadable` fails.
pub fn resume(
  report: Report,
  sitting: Sitting,
  records: [Recorded],
  unreadable: [Str] = [],
) -> Report {
  report.resume(
    sitting,
    (member, question) => {
      if unreadable.has(question) { fail Unreadable { member, question } }
      vote_in(records, member, question)
    },
    (member, question) => {
      if unreadable.has(question) { fail Unreadable { member, question } }
      is_eligible_in(records, member, question)
    },
  )
}

// Settles a paper that has just one question.
pub fn divide(
  sitting: Sitting,
  ayes: [Text],
  noes: [Text] = [],
  ineligible: [Text] = [],
  question: Question = Question { id: "A" },
) -> Report {
  settle_at([question], sitting, [Recorded { on: question.id, ayes, noes, ineligible }])
}

// Settles a paper whose first amendment is one vote short of its quorum.
pub fn first_sitting() -> Report {
  paper = [
    Question { id: "main" },
    Question { id: "1", amends: "main" },
    Question { id: "2", amends: "main", depends_on: [after("1", :unless_agreed)] },
    Question { id: "2a", amends: "2" },
    Question { id: "other" },
  ]

  settle_at(
    paper,
    Sitting(roll, quorum: 2),
    paper.map(question => Recorded {
      on: question.id,
      ayes: if question.id == "1" { ["Ann"] } else { ["Ann", "Bob"] },
    }),
  )
}
