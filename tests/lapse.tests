import divisions { Condition, Dependency, Lapse, Outcome, Question, Report, SetAside }
import ./helpers/house { Recorded, roll, settle }
import ./helpers/papers { after, conditional }
import ./helpers/reports { agreed, outcomes, rejected }

// Ann and an ineligible member vote aye on every question but those that are `opposed`.
fn settle_in_favor(questions: [Question], opposed: [Str] = []) -> Report {
  members: List<Text> = ["ann", "barred"]
  settle(questions, members, questions.map(question => Recorded {
    on: question.id,
    ayes: if opposed.has(question.id) { [] } else { members },
    noes: if opposed.has(question.id) { members } else { [] },
    ineligible: ["barred"],
  }))
}

test "an amendment lapses once its words are removed, and all its votes are set aside" {
  report =
    settle_in_favor([conditional("reword", "remove", [:unless_agreed]), Question { id: "remove" }])
  expect outcomes(report) == ["remove agreed", "reword lapsed"]

  reword = report.divisions[1]
  expect (reword.ayes, reword.noes, reword.counted.size) == (0, 0, 0)
  expect reword.unmet == [after("remove", :unless_agreed)]
  expect reword.set_aside == [
    SetAside { question: "reword", member: "ann", vote: :aye, reason: :question_lapsed },
    SetAside { question: "reword", member: "barred", vote: :aye, reason: :question_lapsed },
  ]
}

test "the amendment is put if its words stay" {
  questions = [conditional("reword", "remove", [:unless_agreed]), Question { id: "remove" }]
  expect outcomes(settle_in_favor(questions, opposed: ["remove"]))
    == ["remove rejected", "reword agreed"]
}

test "the ayes on a lapsed question don't carry it for the questions that depend on it" {
  report = settle_in_favor([
    Question { id: "remove" },
    conditional("reword", "remove", [:unless_agreed]),
    conditional("consequential", "reword", [:if_agreed]),
    conditional("rival", "reword", [:unless_agreed]),
    conditional("main", "reword", [:regardless]),
  ])

  expect outcomes(report)
    == ["remove agreed", "reword lapsed", "consequential lapsed", "rival agreed", "main agreed"]
}

test "one unmet condition is enough, and each of them is reported" {
  depends_on: List<Dependency> = [
    after("a", :if_rejected),
    after("a", :unless_lapsed),
    after("b", :unless_agreed),
  ]

  report =
    settle_in_favor([Question { id: "a" }, Question { id: "b" }, Question { id: "c", depends_on }])
  expect report.divisions[2].outcome == :lapsed
  expect report.divisions[2].unmet == [depends_on[0], depends_on[2]]
}

// Whether a question with this condition is put after an agreed, a rejected and a lapsed one.
fn is_put_after_each(put: Condition) -> List<Bool> {
  ["won", "lost", "moot"].map(on => {
    earlier = [
      Question { id: "won" },
      Question { id: "lost" },
      conditional("moot", "lost", [:if_agreed]),
    ]
    report = settle_in_favor(earlier + [conditional("q", on, [put])], opposed: ["lost"])
    report.divisions[3].outcome != Outcome.lapsed
  })
}

test "each condition, after each result" {
  expect is_put_after_each(:regardless) == [true, true, true]
  expect is_put_after_each(:if_agreed) == [true, false, false]
  expect is_put_after_each(:if_rejected) == [false, true, false]
  expect is_put_after_each(:unless_agreed) == [false, true, true]
  expect is_put_after_each(:unless_rejected) == [true, false, true]
  expect is_put_after_each(:unless_lapsed) == [true, true, false]
}

test "a question that needs another to lapse is put just then, or names what wasn't met" {
  paper = [
    Question { id: "A" },
    conditional("B", "A", [:if_agreed]),
    conditional("C", "B", [:unless_agreed, :unless_rejected]),
  ]

  votes = [Recorded { on: "B", ayes: ["Ann"] }, Recorded { on: "C", ayes: ["Ann"] }]
  opposed = settle(paper, roll, votes + [Recorded { on: "A", noes: ["Ann"] }])
  expect outcomes(opposed) == ["A rejected", "B lapsed", "C agreed"]
  expect opposed.totals() == [rejected("A", 0, 1), agreed("C", 1, 0)]

  in_favor = settle(paper, roll, votes + [Recorded { on: "A", ayes: ["Ann"] }])
  expect outcomes(in_favor) == ["A agreed", "B agreed", "C lapsed"]
  expect in_favor.lapsed() == [Lapse { question: "C", unmet: [after("B", :unless_agreed)] }]
}
