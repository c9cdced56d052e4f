// An office's lookups usually read its records through a port, which the proofs don't cover.

import divisions { Ballot, Paper, Proxy, Question, Report, SetAside, Sitting, Vote }
import ./helpers/papers { conditional }

port Register {
  vote_of(member: Str, question: Str) readonly -> Vote?
  is_eligible(member: Str, question: Str) readonly -> Bool
}

type AllInFavor {}

AllInFavor is Register {
  fn vote_of(self, _member: Str, _question: Str) -> Vote? { :aye }
  fn is_eligible(self, _member: Str, _question: Str) -> Bool { true }
}

fn settle_rivals(roll: [Text]) -> Report {
  second = conditional("second", "first", [:unless_agreed])
  Paper.load([Question { id: "first" }, second])
    .settle(roll, Register.vote_of, Register.is_eligible)
}

test "each record is read once, and eligibility only for a member who voted"
    with Register = AllInFavor {} {
  Register.vote_of.answer_next(none)
  report = settle_rivals(["ann", "bob", "ann"])
  expect report.divisions[0].ayes == 1 and report.set_aside().size == 2
  expect Register.vote_of.calls.map(call => "{call.args.member} {call.args.question}")
    == ["ann first", "bob first", "ann second", "bob second"]
  expect Register.is_eligible.calls.map(call => "{call.args.member} {call.args.question}")
    == ["bob first", "ann second", "bob second"]
}

test "a holder's records are read once, and a member's eligibility only if they have a vote"
    with Register = AllInFavor {} {
  proxies = [
    Proxy { member: "ann", holder: "cat" },
    Proxy { member: "bob", holder: "cat" },
    Proxy { member: "dan", holder: "ann" },
  ]

  for vote in [none, none, Vote.no, none] { Register.vote_of.answer_next(vote) }
  report = Paper.load([Question { id: "q" }]).settle_at(
    Sitting(["ann", "bob", "cat", "dan", "ann"], quorum: 0).with_proxies(proxies),
    Register.vote_of,
    Register.is_eligible,
  )

  expect report.divisions[0].noes == 3
  expect Register.vote_of.calls.map(call => call.args.member) == ["ann", "bob", "cat", "dan"]
  expect Register.is_eligible.calls.map(call => call.args.member) == ["cat", "ann", "bob"]
}

// Nothing provides the Register here, so its answers are generated, as if the records kept
// changing. The report has to stand on the answers that were given.
test "each answer from a port is used once, for the member and the question that it was about" (
  names: List<u8>,
) {
  roll = names.map(name => "member {name % 8}")
  report = settle_rivals(roll)

  asked = Register.vote_of.calls.map(call => (call.args.member, call.args.question))
  expect asked
    == ["first", "second"].flat_map(id => Set.of(roll).keys().map(name => (name, Text(id))))

  cast = Register.vote_of.calls.filter(call => call.result is some(some(_)))
  expect Register.is_eligible.calls.size == cast.size

  is_moot = report.divisions[0].ayes > report.divisions[0].noes
  var counted = List<(Text, Ballot)>(), set_aside = List<SetAside>()
  for at, call in cast {
    member = call.args.member
    question = call.args.question
    some(some(vote)) = call.result else panic("only votes were kept")
    check = Register.is_eligible.calls[at]
    expect check.args.member == member and check.args.question == question

    if question == "second" and is_moot {
      set_aside.push(SetAside { question, member, vote, reason: :question_lapsed })
    } else if check.result == true {
      counted.push((question, Ballot { member, vote, is_eligible: true }))
    } else {
      set_aside.push(SetAside { question, member, vote, reason: :member_ineligible })
    }
  }

  expect report.set_aside() == set_aside
  expect counted == report.divisions.flat_map(division => {
    division.counted.map(ballot => (division.question, ballot))
  })
}
