import divisions { Dependency, Lapse, Paper, Question, SetAside, Total, Vote }

test "a report has the totals, the lapsed questions and the votes that were set aside" {
  words_stay = Dependency { on: "remove", put: :unless_agreed }
  paper = Paper.load([
    Question { id: "main", depends_on: [Dependency { on: "reword", put: :regardless }] },
    Question { id: "reword", depends_on: [words_stay] },
    Question { id: "remove" },
  ])

  votes = Map<(Text, Text), Vote>.of_pairs([
    (("ann", "remove"), :aye),
    (("barred", "remove"), :no),
    (("bob", "reword"), :no),
    (("ann", "reword"), :aye),
    (("bob", "main"), :no),
  ])

  report = paper.settle(
    ["ann", "barred", "bob"],
    (member, question) => votes.get((member, question)),
    (member, _) => member != "barred",
  )

  expect report.totals() == [
    Total { question: "remove", ayes: 1, noes: 0, is_agreed: true },
    Total { question: "main", ayes: 0, noes: 1, is_agreed: false },
  ]

  expect report.lapsed() == [Lapse { question: "reword", unmet: [words_stay] }]
  expect report.set_aside() == [
    SetAside { question: "remove", member: "barred", vote: :no, reason: :member_ineligible },
    SetAside { question: "reword", member: "ann", vote: :aye, reason: :question_lapsed },
    SetAside { question: "reword", member: "bob", vote: :no, reason: :question_lapsed },
  ]
}

test "an empty paper has an empty report" {
  report = Paper.load([]).settle(["ann"], (_, _) => Vote.aye, (_, _) => true)
  expect report.totals().is_empty() and report.lapsed().is_empty() and report.set_aside().is_empty()
}
