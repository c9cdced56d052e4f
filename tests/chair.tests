import divisions { Question, Share, Sitting, UnknownChair }
import ./helpers/house { Recorded, divide, roll, settle_at }
import ./helpers/papers { conditional }
import ./helpers/reports { agreed, rejected, set_aside, with_casting_vote }

fn chaired() -> Sitting { Sitting(roll, quorum: 0, chair: "Eve") }

test "the chair breaks a tie either way, even at 0 to 0" {
  expect divide(chaired(), ["Ann", "Eve"], ["Bob"]).totals()
    == [with_casting_vote(agreed("A", 2, 1))]
  expect divide(chaired(), ["Ann"], ["Bob", "Eve"]).totals()
    == [with_casting_vote(rejected("A", 1, 2))]
  expect divide(chaired(), ["Eve"], []).totals() == [with_casting_vote(agreed("A", 1, 0))]
  expect divide(chaired(), ["Eve"], []).set_aside().is_empty()
}

test "a tie with no casting vote is rejected" {
  expect divide(chaired(), ["Ann"], ["Bob"]).totals() == [rejected("A", 1, 1)]
}

test "the chair can't make a tie" {
  report = divide(chaired(), ["Ann"], ["Eve"])
  expect report.totals() == [agreed("A", 1, 0)]
  expect set_aside(report) == ["A Eve no casting_vote_not_needed"]
}

test "a special majority is judged after the casting vote" {
  two_ayes = Question { id: "A", least_ayes: 2 }
  expect divide(chaired(), ["Eve"], [], question: two_ayes).totals()
    == [with_casting_vote(rejected("A", 1, 0))]
  expect divide(chaired(), ["Ann", "Eve"], ["Bob"], question: two_ayes).totals()
    == [with_casting_vote(agreed("A", 2, 1))]

  two_thirds = Question { id: "A", least_share: Share { ayes: 2, of: 3 } }
  expect divide(chaired(), ["Ann", "Eve"], ["Bob"], question: two_thirds).totals()
    == [with_casting_vote(agreed("A", 2, 1))]
  expect divide(chaired(), ["Ann", "Cat", "Eve"], ["Bob", "Dan"], question: two_thirds).totals()
    == [with_casting_vote(rejected("A", 3, 2))]
}

test "the chair can't make up a special majority where there's no tie" {
  report = divide(chaired(), ["Ann", "Eve"], [], question: Question { id: "A", least_ayes: 2 })
  expect report.totals() == [rejected("A", 1, 0)]
}

test "a tie is among the counted votes, and the chair's keeps its place in the roll" {
  report = settle_at(
    [Question { id: "A" }, Question { id: "B" }],
    Sitting(roll, quorum: 0, chair: "Bob"),
    [
      Recorded { on: "A", ayes: ["Ann", "Bob", "Dan"], noes: ["Cat"], ineligible: ["Dan"] },
      Recorded { on: "B", ayes: ["Ann", "Bob"], noes: ["Cat"], ineligible: ["Cat"] },
    ],
  )

  expect report.divisions[0].counted.map(ballot => ballot.member) == ["Ann", "Bob", "Cat"]
  expect set_aside(report) == [
    "A Dan aye member_ineligible",
    "B Bob aye casting_vote_not_needed",
    "B Cat no member_ineligible",
  ]
}

test "the chair's vote is set aside as not needed only if no other reason applies" {
  moot = conditional("B", "A", [:if_rejected])
  report = settle_at([Question { id: "A" }, moot], chaired(), [
    Recorded { on: "A", ayes: ["Ann", "Eve"], ineligible: ["Eve"] },
    Recorded { on: "B", ayes: ["Eve"] },
  ])

  expect set_aside(report) == ["A Eve aye member_ineligible", "B Eve aye question_lapsed"]
}

test "a chair who isn't on the roll is refused" {
  chair: Text = each("Eva", "eve", "")
  expect Sitting(roll, quorum: each(0, 2), chair: chair) fails UnknownChair { chair }
}

expect "{UnknownChair { chair: "Eva" }}" == "the chair, Eva, isn't on the roll"
