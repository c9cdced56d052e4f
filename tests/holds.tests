import divisions { Condition, Hold, Question, Sitting }
import ./helpers/house { Recorded, first_sitting, roll, settle_at }
import ./helpers/papers { after }
import ./helpers/reports { agreed, inquorate, outcomes, set_aside }

test "an inquorate amendment holds its parent and its rival, and nothing else" {
  report = first_sitting()
  expect outcomes(report) == ["1 inquorate", "2a held", "2 held", "main held", "other agreed"]
  expect report.totals() == [inquorate("1", 1, 0), agreed("other", 2, 0)]
  expect report.held() == [
    Hold { question: "2a", held_for: ["1"] },
    Hold { question: "2", held_for: ["1", "2a"] },
    Hold { question: "main", held_for: ["1", "2"] },
  ]

  expect report.lapsed().is_empty()
  expect set_aside(report) == ["2a", "2", "main"].flat_map(id => {
    ["Ann", "Bob"].map(member => "{id} {member} aye question_held")
  })
}

test "any condition on an open question holds, and an ineligible member's vote is held too" {
  put = each(Condition.all)
  paper = [Question { id: "A" }, Question { id: "B", depends_on: [after("A", put)] }]
  report = settle_at(paper, Sitting(roll, quorum: 1, chair: "Eve"), [
    Recorded { on: "B", ayes: ["Ann", "Bob", "Eve"], ineligible: ["Bob"] },
  ])

  expect report.held() == [Hold { question: "B", held_for: ["A"] }]
  expect report.totals() == [inquorate("A", 0, 0)]
  expect set_aside(report) == ["Ann", "Bob", "Eve"].map(member => "B {member} aye question_held")
  expect not put.allows(:inquorate) and not put.allows(:held)
}

test "a hold names each open question once, in the report's order" {
  depends_on = ["C", "put", "1", "B", "C"].map(on => after(on, :regardless))
  paper = [
    Question { id: "main", depends_on },
    Question { id: "B", depends_on: [after("C", :regardless)] },
    Question { id: "2", amends: "main" },
    Question { id: "1", amends: "main" },
    Question { id: "put" },
    Question { id: "C" },
  ]

  report = settle_at(paper, Sitting(roll, quorum: 1), [Recorded { on: "put", ayes: ["Ann"] }])
  expect report.get("main")?.held_for == ["C", "B", "2", "1"]
}

test "an amendment lapses while its parent is held for a question that only the parent follows" {
  paper = [
    Question { id: "main", depends_on: [after("X", :if_agreed), after("Y", :regardless)] },
    Question { id: "1", amends: "main" },
    Question { id: "X" },
    Question { id: "Y" },
  ]

  report = settle_at(paper, Sitting(roll, quorum: 1), [Recorded { on: "X", noes: ["Ann"] }])
  expect outcomes(report) == ["X rejected", "1 lapsed", "Y inquorate", "main held"]
  expect report.divisions[3].unmet.is_empty()
}
