import divisions { Dependency, Question, Report, Share, Sitting, Total, UnknownChair }
import ./house { Recorded, roll, set_aside, settle }

// Settles a paper whose one question is A, with Eve in the chair.
fn divide(ayes: [Text], noes: [Text], question: Question = Question { id: "A" }) -> Report {
  settle([question], Sitting(roll, quorum: 0, chair: "Eve"), [Recorded { on: "A", ayes, noes }])
}

fn cast(ayes: Size, noes: Size, is_agreed: Bool) -> Total {
  Total { question: "A", ayes, noes, is_agreed, has_casting_vote: true }
}

test "the chair breaks a tie either way, even at 0 to 0" {
  expect divide(["Ann", "Eve"], ["Bob"]).totals() == [cast(2, 1, is_agreed: true)]
  expect divide(["Ann"], ["Bob", "Eve"]).totals() == [cast(1, 2, is_agreed: false)]
  expect divide(["Eve"], []).totals() == [cast(1, 0, is_agreed: true)]
  expect divide(["Eve"], []).set_aside().is_empty()
}

test "a tie with no casting vote is rejected" {
  expect divide(["Ann"], ["Bob"]).totals()
    == [Total { question: "A", ayes: 1, noes: 1, is_agreed: false }]
}

test "the chair can't make a tie" {
  report = divide(["Ann"], ["Eve"])
  expect report.totals() == [Total { question: "A", ayes: 1, noes: 0, is_agreed: true }]
  expect set_aside(report) == ["A Eve no casting_vote_not_needed"]
}

test "a special majority is judged after the casting vote" {
  two_ayes = Question { id: "A", least_ayes: 2 }
  expect divide(["Eve"], [], two_ayes).totals() == [cast(1, 0, is_agreed: false)]
  expect divide(["Ann", "Eve"], ["Bob"], two_ayes).totals() == [cast(2, 1, is_agreed: true)]

  two_thirds = Question { id: "A", least_share: Share { ayes: 2, of: 3 } }
  expect divide(["Ann", "Eve"], ["Bob"], two_thirds).totals() == [cast(2, 1, is_agreed: true)]
  expect divide(["Ann", "Cat", "Eve"], ["Bob", "Dan"], two_thirds).totals()
    == [cast(3, 2, is_agreed: false)]
}

test "the chair can't make up a special majority where there's no tie" {
  report = divide(["Ann", "Eve"], [], Question { id: "A", least_ayes: 2 })
  expect report.totals() == [Total { question: "A", ayes: 1, noes: 0, is_agreed: false }]
}

test "a tie is among the counted votes, and the chair's keeps its place in the roll" {
  report = settle(
    [Question { id: "A" }, Question { id: "B" }],
    Sitting(roll, quorum: 0, chair: "Bob"),
    [
      Recorded { on: "A", ayes: ["Ann", "Bob", "Dan"], noes: ["Cat"], ineligible: ["Dan"] },
      Recorded { on: "B", ayes: ["Ann", "Bob"], noes: ["Cat"], ineligible: ["Cat"] },
    ],
  )

  expect report.divisions[0].counted.map(ballot => ballot.member) == ["Ann", "Bob", "Cat"]
  expect set_aside(report) == [
    "A Dan aye member_ineligible",
    "B Bob aye casting_vote_not_needed",
    "B Cat no member_ineligible",
  ]
}

test "the chair's vote is set aside as not needed only if no other reason applies" {
  moot = Question { id: "B", depends_on: [Dependency { on: "A", put: :if_rejected }] }
  report = settle([Question { id: "A" }, moot], Sitting(roll, quorum: 0, chair: "Eve"), [
    Recorded { on: "A", ayes: ["Ann", "Eve"], ineligible: ["Eve"] },
    Recorded { on: "B", ayes: ["Eve"] },
  ])

  expect set_aside(report) == ["A Eve aye member_ineligible", "B Eve aye question_lapsed"]
}

test "a chair who isn't on the roll is refused" {
  chair: Text = each("Eva", "eve", "")
  expect Sitting(roll, quorum: 0, chair: chair) fails UnknownChair { chair }
}

expect "{UnknownChair { chair: "Eva" }}" == "the chair, Eva, isn't on the roll"
