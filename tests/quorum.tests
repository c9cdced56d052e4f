import divisions { Question, Sitting }
import ./helpers/house { Recorded, roll, settle_at }
import ./helpers/reports { agreed, inquorate, rejected, set_aside, with_casting_vote }

test "a question needs its quorum, which an ineligible member doesn't help to make" {
  (paper, sitting) = ([Question { id: "A" }], Sitting(roll, quorum: 3))
  votes = Recorded { on: "A", ayes: ["Ann", "Bob"], noes: ["Cat"] }
  expect settle_at(paper, sitting, [votes]).totals() == [agreed("A", 2, 1)]

  report = settle_at(paper, sitting, [Recorded { ..votes, ineligible: ["Cat"] }])
  expect report.totals() == [inquorate("A", 2, 0)]
  expect report.get("A")?.outcome == :inquorate
  expect set_aside(report) == ["A Cat no member_ineligible"]
}

test "the chair doesn't help to make a quorum, and casts a vote only on a tie" {
  paper = ["A", "B", "C", "D"].map(id => Question { id })
  report = settle_at(paper, Sitting(roll, quorum: 2, chair: "Eve"), [
    Recorded { on: "A", ayes: ["Ann", "Eve"], noes: ["Bob"] },
    Recorded { on: "B", ayes: ["Ann", "Bob"], noes: ["Eve"] },
    Recorded { on: "C", ayes: ["Ann", "Eve"] },
    Recorded { on: "D", ayes: ["Ann", "Eve"], noes: ["Bob"], ineligible: ["Eve"] },
  ])

  expect report.totals() == [
    with_casting_vote(agreed("A", 2, 1)),
    agreed("B", 2, 0),
    inquorate("C", 1, 0),
    rejected("D", 1, 1),
  ]

  expect set_aside(report) == [
    "B Eve no casting_vote_not_needed",
    "C Eve aye casting_vote_not_needed",
    "D Eve aye member_ineligible",
  ]
}

test "a tie that's one short of the quorum gets no casting vote" {
  report = settle_at([Question { id: "A" }], Sitting(roll, quorum: 3, chair: "Eve"), [
    Recorded { on: "A", ayes: ["Ann", "Eve"], noes: ["Bob"] },
  ])

  expect report.totals() == [inquorate("A", 1, 1)]
  expect set_aside(report) == ["A Eve aye casting_vote_not_needed"]
}

test "a member who is on the roll twice is one toward the quorum" {
  report = settle_at([Question { id: "A" }], Sitting(["Ann", "Ann"], quorum: 2), [
    Recorded { on: "A", ayes: ["Ann"] },
  ])

  expect report.totals() == [inquorate("A", 1, 0)]
}
