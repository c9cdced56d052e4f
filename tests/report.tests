import divisions { Lapse, Paper, Question, Report, SetAside, Vote }
import ./helpers/papers { after, conditional }
import ./helpers/reports { agreed, rejected }

test "a report has the totals, the lapsed questions and the votes that were set aside" {
  words_stay = after("remove", :unless_agreed)
  paper = Paper.load([
    conditional("main", "reword", [:regardless]),
    Question { id: "reword", depends_on: [words_stay] },
    Question { id: "remove" },
  ])

  votes = Map<(Text, Text), Vote>.of_pairs([
    (("ann", "remove"), :aye),
    (("barred", "remove"), :no),
    (("bob", "reword"), :no),
    (("ann", "reword"), :aye),
    (("bob", "main"), :no),
  ])

  report = paper.settle(
    ["ann", "barred", "bob"],
    (member, question) => votes.get((member, question)),
    (member, _) => member != "barred",
  )

  expect report.totals() == [agreed("remove", 1, 0), rejected("main", 0, 1)]

  expect report.lapsed() == [Lapse { question: "reword", unmet: [words_stay] }]
  expect report.set_aside() == [
    SetAside { question: "remove", member: "barred", vote: :no, reason: :member_ineligible },
    SetAside { question: "reword", member: "ann", vote: :aye, reason: :question_lapsed },
    SetAside { question: "reword", member: "bob", vote: :no, reason: :question_lapsed },
  ]
}

test "an empty paper has an empty report" {
  report = Paper.load([]).settle(["ann"], (_, _) => Vote.aye, (_, _) => true)
  expect report.totals().is_empty() and report.lapsed().is_empty() and report.set_aside().is_empty()
}

// Returns the question whose result `get` finds.
fn found_by(report: Report, id: Str) -> Text? { report.get(id).map(division => division.question) }

test "get finds a question by its exact id, and not by one that's like it" {
  ids: List<Text> = ["Amendment 2a", "amendment 2", "Amendment 2 ", "Amendment", "Amendment 2", ""]
  paper = Paper.load(ids.map(id => Question { id }))
  report = paper.settle(["ann"], (_, _) => Vote.aye, (_, _) => true)
  for id in ids { expect found_by(report, id) == id }
  for id in ["Amend", "2a", "Amendment 2ab", "AMENDMENT 2"] { expect found_by(report, id) is none }
}

test "get finds a lapsed question, with the votes that were set aside" {
  words_stay = after("remove", :unless_agreed)
  paper =
    Paper.load([Question { id: "remove" }, Question { id: "reword", depends_on: [words_stay] }])
  report = paper.settle(["ann"], (_, _) => Vote.aye, (_, _) => true)
  expect report.get("reword")?.outcome == :lapsed
  expect report.get("reword")?.set_aside.size == 1
}
