// An office's lookups usually read its records through a port, which the proofs don't cover.

import divisions { Dependency, Paper, Question, Report, Vote }

port Register {
  vote_of(member: Str, question: Str) readonly -> Vote?
  is_eligible(member: Str, question: Str) readonly -> Bool
}

type AllInFavor {}

AllInFavor is Register {
  fn vote_of(self, _member: Str, _question: Str) -> Vote? { :aye }
  fn is_eligible(self, _member: Str, _question: Str) -> Bool { true }
}

fn settle_rivals(roll: [Text]) -> Report {
  second = Question { id: "second", depends_on: [Dependency { on: "first", put: :unless_agreed }] }
  Paper.load([Question { id: "first" }, second])
    .settle(roll, Register.vote_of, Register.is_eligible)
}

test "each record is read once, and eligibility only for a member who voted"
    with Register = AllInFavor {} {
  Register.vote_of.answer_next(none)
  report = settle_rivals(["ann", "bob", "ann"])
  expect report.divisions[0].ayes == 1 and report.set_aside().size == 2
  expect Register.vote_of.calls.map(call => "{call.args.member} {call.args.question}")
    == ["ann first", "bob first", "ann second", "bob second"]
  expect Register.is_eligible.calls.map(call => "{call.args.member} {call.args.question}")
    == ["bob first", "ann second", "bob second"]
}
