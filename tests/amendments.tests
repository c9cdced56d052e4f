import divisions { Lapse, Paper, Question, Report, SetAside }
import ./helpers/house { Recorded, settle }
import ./helpers/papers { after, order_of }
import ./helpers/reports { agreed, outcomes, rejected }

// Every member votes aye on the questions in `ayes`, and no on those in `noes`.
fn settle_unanimously(
  questions: [Question],
  members: [Text],
  ayes: [Text],
  noes: [Text] = [],
) -> Report {
  records =
    ayes.map(on => Recorded { on, ayes: members }) + noes.map(on => Recorded { on, noes: members })
  settle(questions, members, records)
}

fn lapsed_aye(question: Str, member: Str) -> SetAside {
  SetAside { question, member, vote: :aye, reason: :question_lapsed }
}

fn rival_amendments() -> List<Question> {
  [
    Question { id: "main" },
    Question { id: "1", amends: "main" },
    Question { id: "2", amends: "main", depends_on: [after("1", :unless_agreed)] },
    Question { id: "2a", amends: "2" },
  ]
}

test "an amendment lapses with its parent, and its votes are set aside" {
  report =
    settle_unanimously(rival_amendments(), ["Ann", "Bob", "Cat"], ayes: ["main", "1", "2", "2a"])
  expect outcomes(report) == ["1 agreed", "2a lapsed", "2 lapsed", "main agreed"]
  expect report.totals() == [agreed("1", 3, 0), agreed("main", 3, 0)]

  expect report.lapsed() == [
    Lapse { question: "2a", unmet: [after("1", :unless_agreed)] },
    Lapse { question: "2", unmet: [after("1", :unless_agreed)] },
  ]

  expect report.set_aside()
    == ["2a", "2"].flat_map(id => ["Ann", "Bob", "Cat"].map(member => lapsed_aye(id, member)))
}

test "a parent is put although its amendment is rejected" {
  report = settle_unanimously(
    rival_amendments(),
    ["Ann", "Bob", "Cat"],
    ayes: ["main", "2"],
    noes: ["1", "2a"],
  )
  expect report.totals()
    == [rejected("1", 0, 3), rejected("2a", 0, 3), agreed("2", 3, 0), agreed("main", 3, 0)]

  expect report.lapsed().is_empty() and report.set_aside().is_empty()
}

test "a lapse names its own unmet dependencies first, and then those from above that it lacked" {
  (x, y) = (after("X", :if_agreed), after("Y", :unless_agreed))
  questions = [
    Question { id: "X" },
    Question { id: "Y" },
    Question { id: "main", depends_on: [x] },
    Question { id: "1", amends: "main", depends_on: [y] },
    Question { id: "1a", amends: "1", depends_on: [x] },
  ]

  report = settle_unanimously(questions, ["Ann"], ayes: ["Y", "1a"], noes: ["X"])
  expect outcomes(report) == ["X rejected", "Y agreed", "1a lapsed", "1 lapsed", "main lapsed"]
  expect report.lapsed().map(lapse => lapse.unmet) == [[x, y], [y, x], [x]]
  expect report.set_aside() == [lapsed_aye("1a", "Ann")]
}

test "a condition that the parent names twice is taken on once, and another on that question too" {
  (twice, other) = (after("X", :if_agreed), after("X", :unless_rejected))
  questions = [
    Question { id: "X" },
    Question { id: "main", depends_on: [twice, twice] },
    Question { id: "1", amends: "main", depends_on: [other, other] },
  ]

  expect settle_unanimously(questions, [], ayes: []).lapsed().map(lapse => lapse.unmet)
    == [[other, other, twice], [twice, twice]]
}

test "a dependency that's regardless isn't taken on" {
  questions = [
    Question { id: "main", depends_on: [after("S", :regardless)] },
    Question { id: "S", depends_on: [after("1", :if_agreed)] },
    Question { id: "1", amends: "main" },
  ]

  expect order_of(questions) == ["1", "S", "main"]
}

test "a dependency that's taken on is brought forward in the paper's order, like any other" {
  questions = [
    Question { id: "1", amends: "main", depends_on: [after("B", :if_agreed)] },
    Question { id: "main", depends_on: [after("A", :if_agreed)] },
    Question { id: "A" },
    Question { id: "B" },
  ]

  expect order_of(questions) == ["A", "B", "1", "main"]
}

test "a parent with a condition on its own amendment makes that amendment wait for itself" {
  main = Question { id: "main", depends_on: [after("1", :unless_agreed)] }
  expect order_of([main, Question { id: "1", amends: "main" }]) fails :circular(["1"])
}

test "a parent's unknown dependency is put down to the parent" {
  main = Question { id: "main", depends_on: [after("x", :if_agreed)] }
  expect order_of([Question { id: "1", amends: "main" }, main]) fails :unknown_dependency(
    "main",
    "x",
  )
}

test "a wrecking amendment names no parent, and is brought forward by the condition that's taken on" {
  unless_wrecked = after("R", :unless_agreed)
  questions = [
    Question { id: "main", depends_on: [unless_wrecked] },
    Question { id: "1", amends: "main" },
    Question { id: "R" },
  ]

  report = settle_unanimously(questions, ["Ann"], ayes: ["main", "1", "R"])
  expect outcomes(report) == ["R agreed", "1 lapsed", "main lapsed"]
  expect report.totals() == [agreed("R", 1, 0)]
  expect report.lapsed().map(lapse => lapse.unmet) == [[unless_wrecked], [unless_wrecked]]
  expect report.set_aside() == [lapsed_aye("1", "Ann"), lapsed_aye("main", "Ann")]
  expect order_of([questions[1], questions[0], questions[2]]) == ["R", "1", "main"]
}

test "a loaded paper keeps its questions as they were given, beside their conditions" {
  questions = rival_amendments()
  paper = Paper.load(questions)
  expect paper.questions == [questions[1], questions[3], questions[2], questions[0]]
  expect paper.conditions == [[], questions[2].depends_on, questions[2].depends_on, []]
}
