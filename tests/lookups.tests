// Which lookups are made, and what happens when one fails.

import divisions { Ballot, Paper, Proxy, Question, Report, SetAside, Sitting, Vote }
import ./helpers/house { Unreadable, first_sitting, resume, roll, sitting_with }
import ./helpers/papers { conditional }
import ./helpers/reports { counted }

fn unreadable(member: Str, question: Str) -> Bool { fail Unreadable { member, question } }

test "a lookup that fails isn't taken for an abstention, or for an ineligible member" {
  paper = Paper.load([Question { id: "q" }])
  expect paper.settle(
    ["ann"],
    (_, _) => Vote.aye,
    (member, question) => unreadable(member, question),
  ) fails Unreadable { member: "ann", question: "q" }
  expect paper.settle(
    ["ann"],
    (member, question) => fail Unreadable { member, question },
    (_, _) => true,
  ) fails Unreadable { member: "ann", question: "q" }
}

fn is_eligible_but_ann(member: Str, question: Str) -> Bool {
  if member == "Ann" { fail Unreadable { member, question } }
  true
}

test "a failed lookup of a member's eligibility stops the report only if a vote is cast for them" {
  paper = Paper.load([Question { id: "A" }])
  sitting = sitting_with([("Ann", "Bob")])
  expect paper.settle_at(
    sitting,
    (member, _) => if member == "Bob" { Vote.aye } else { none },
    is_eligible_but_ann,
  ) fails Unreadable { member: "Ann", question: "A" }
  expect counted(
    paper.settle_at(
      sitting,
      (member, _) => if member == "Cat" { Vote.aye } else { none },
      is_eligible_but_ann,
    )
  ) == ["A Cat aye"]
}

test "a lookup that fails on an open question stops the resumption, even if it's still held" {
  first = first_sitting()
  expect resume(first, Sitting(roll, quorum: 2), [], unreadable: ["main"]) fails Unreadable {
    question: "main",
    ..,
  }
}

// An office's lookups usually read its records through a port, which the proofs don't cover.
port Register {
  vote_of(member: Str, question: Str) readonly -> Vote?
  is_eligible(member: Str, question: Str) readonly -> Bool
}

type AllInFavor {}

AllInFavor is Register {
  fn vote_of(self, _member: Str, _question: Str) -> Vote? { :aye }
  fn is_eligible(self, _member: Str, _question: Str) -> Bool { true }
}

fn settle_rivals(members: [Text]) -> Report {
  second = conditional("second", "first", [:unless_agreed])
  Paper.load([Question { id: "first" }, second])
    .settle(members, Register.vote_of, Register.is_eligible)
}

test "each record is read once, and eligibility only for a member who voted"
    with Register = AllInFavor {} {
  Register.vote_of.answer_next(none)
  report = settle_rivals(["ann", "bob", "ann"])
  expect report.divisions[0].ayes == 1 and report.set_aside().size == 2
  expect Register.vote_of.calls.map(call => "{call.args.member} {call.args.question}")
    == ["ann first", "bob first", "ann second", "bob second"]
  expect Register.is_eligible.calls.map(call => "{call.args.member} {call.args.question}")
    == ["bob first", "ann second", "bob second"]
}

test "a holder's records are read once, and a member's eligibility only if they have a vote"
    with Register = AllInFavor {} {
  proxies = [
    Proxy { member: "ann", holder: "cat" },
    Proxy { member: "bob", holder: "cat" },
    Proxy { member: "dan", holder: "ann" },
  ]

  for vote in [none, none, Vote.no, none] { Register.vote_of.answer_next(vote) }
  report = Paper.load([Question { id: "q" }]).settle_at(
    Sitting(["ann", "bob", "cat", "dan", "ann"], quorum: 0).with_proxies(proxies),
    Register.vote_of,
    Register.is_eligible,
  )

  expect report.divisions[0].noes == 3
  expect Register.vote_of.calls.map(call => call.args.member) == ["ann", "bob", "cat", "dan"]
  expect Register.is_eligible.calls.map(call => call.args.member) == ["cat", "ann", "bob"]
}

// Nothing provides the Register here, so its answers are generated, as if the records kept
// changing. The report has to stand on the answers that were given.
test "each answer from a port is used once, for the member and the question that it was about" (
  names: List<u8>,
) {
  members = names.map(name => "member {name % 8}")
  report = settle_rivals(members)

  asked = Register.vote_of.calls.map(call => (call.args.member, call.args.question))
  expect asked
    == ["first", "second"].flat_map(id => Set.of(members).keys().map(name => (name, Text(id))))

  cast = Register.vote_of.calls.filter(call => call.result is some(some(_)))
  expect Register.is_eligible.calls.size == cast.size

  is_moot = report.divisions[0].ayes > report.divisions[0].noes
  var counted = List<(Text, Ballot)>(), set_aside = List<SetAside>()
  for at, call in cast {
    member = call.args.member
    question = call.args.question
    some(some(vote)) = call.result else panic("only votes were kept")
    check = Register.is_eligible.calls[at]
    expect check.args.member == member and check.args.question == question

    if question == "second" and is_moot {
      set_aside.push(SetAside { question, member, vote, reason: :question_lapsed })
    } else if check.result == true {
      counted.push((question, Ballot { member, vote, is_eligible: true }))
    } else {
      set_aside.push(SetAside { question, member, vote, reason: :member_ineligible })
    }
  }

  expect report.set_aside() == set_aside
  expect counted == report.divisions.flat_map(division => {
    division.counted.map(ballot => (division.question, ballot))
  })
}
