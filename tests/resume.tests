import divisions { Dependency, Hold, Lapse, Paper, Question, Report, Share, Sitting, Vote }
import ./helpers/house { Recorded, first_sitting, resume, roll, settle_at }
import ./helpers/papers { after, conditional }
import ./helpers/reports { agreed, inquorate, outcomes, rejected, set_aside, with_casting_vote }

fn counted_on(report: Report, question: Str) -> List<Text>? {
  report.get(question).map(division => division.counted.map(ballot => ballot.member))
}

test "a second sitting settles the open questions afresh, and doesn't look up the final ones" {
  records = [
    Recorded { on: "1", ayes: ["Bob", "Cat"] },
    Recorded { on: "main", ayes: ["Bob", "Cat"] },
    Recorded { on: "2", ayes: ["Cat"] },
  ]

  report = resume(first_sitting(), Sitting(roll, quorum: 2), records, unreadable: ["other"])
  expect outcomes(report) == ["1 agreed", "2a lapsed", "2 lapsed", "main agreed", "other agreed"]
  expect report.totals() == ["1", "main", "other"].map(question => agreed(question, 2, 0))
  expect counted_on(report, "1") == ["Bob", "Cat"] and counted_on(report, "other") == ["Ann", "Bob"]

  unmet: List<Dependency> = [after("1", :unless_agreed)]
  expect report.lapsed() == [Lapse { question: "2a", unmet }, Lapse { question: "2", unmet }]
  expect report.held().is_empty() and report.unfinished is none
  expect set_aside(report) == ["2 Cat aye question_lapsed"]
}

test "a question whose condition has failed is held until all that it waits for are final" {
  if_x = after("X", :if_agreed)
  paper = [
    Question { id: "X" },
    Question { id: "Y" },
    Question { id: "Z", depends_on: [if_x, after("Y", :regardless)] },
  ]

  sitting = Sitting(roll, quorum: 1)
  first = settle_at(paper, sitting, [
    Recorded { on: "X", noes: ["Ann"] },
    Recorded { on: "Z", ayes: ["Ann"] },
  ])
  second = resume(first, sitting, [])
  for report in [first, second] {
    expect report.totals() == [rejected("X", 0, 1), inquorate("Y", 0, 0)]
    expect report.held() == [Hold { question: "Z", held_for: ["Y"] }]
    expect report.lapsed().is_empty()
  }

  expect set_aside(first) == ["Z Ann aye question_held"] and set_aside(second).is_empty()

  third = resume(second, sitting, [Recorded { on: "Y", noes: ["Ann"] }])
  expect outcomes(third) == ["X rejected", "Y rejected", "Z lapsed"]
  expect third.lapsed() == [Lapse { question: "Z", unmet: [if_x] }]
}

test "final results keep their votes under a new roll, quorum and chair, and open ones follow those" {
  paper = [
    Question { id: "A" },
    conditional("B", "A", [:if_rejected]),
    Question { id: "C", least_share: Share { ayes: 2, of: 3 } },
  ]

  first = settle_at(paper, Sitting(roll, quorum: 2, chair: "Eve"), [
    Recorded { on: "A", ayes: ["Ann", "Dan", "Eve"], noes: ["Bob"], ineligible: ["Dan"] },
    Recorded { on: "B", ayes: ["Cat"] },
  ])

  sitting = Sitting(["Fay", "Eve", "Cat", "Bob", "Ann"], quorum: 4, chair: "Ann")
  votes = Recorded { on: "C", ayes: ["Ann", "Eve", "Fay"], noes: ["Bob", "Cat", "Dan"] }
  second = resume(first, sitting, [votes], unreadable: ["A", "B"])
  expect second.divisions[..2] == first.divisions[..2]
  expect set_aside(second) == ["A Dan aye member_ineligible", "B Cat aye question_lapsed"]
  expect counted_on(second, "C") == ["Fay", "Eve", "Cat", "Bob", "Ann"]
  expect second.totals()[1] == with_casting_vote(rejected("C", 3, 2))
}

test "resuming a finished report gives the same one, and looks nothing up" {
  report = settle_at([Question { id: "A" }], Sitting(roll, quorum: 0), [
    Recorded { on: "A", ayes: ["Ann"] },
  ])
  expect resume(report, Sitting([], quorum: 9), [], unreadable: ["A"]) == report
}

test "finished reports with the same results are equal, however their papers were written" {
  named = [Question { id: "main" }, Question { id: "1", amends: "main" }]
  listed = [Question { id: "1" }, Question { id: "main" }]
  expect Paper.load(named).settle(roll, (_, _) => Vote.aye, (_, _) => true)
    == Paper.load(listed).settle(roll, (_, _) => Vote.aye, (_, _) => true)
}

test "a later sitting goes by the quorum that it states, which may be 0" {
  fallback = conditional("B", "A", [:if_rejected])
  first = settle_at([Question { id: "A" }, fallback], Sitting(roll, quorum: 3), [
    Recorded { on: "A", ayes: ["Ann"] },
  ])

  expect first.totals() == [inquorate("A", 1, 0)] and outcomes(first) == ["A inquorate", "B held"]

  records = [Recorded { on: "B", ayes: ["Ann"] }]
  same = resume(first, Sitting(roll, quorum: 3), records)
  expect same.totals() == [inquorate("A", 0, 0)] and outcomes(same) == ["A inquorate", "B held"]
  expect set_aside(same) == ["B Ann aye question_held"]
  expect resume(first, Sitting(roll, quorum: 0), records).totals()
    == [rejected("A", 0, 0), agreed("B", 1, 0)]
}

test "a dependency that's listed twice is named once in a hold, and twice in the later lapse" {
  sitting = Sitting(roll, quorum: 2)
  paper = [Question { id: "A" }, conditional("B", "A", [:if_agreed, :if_agreed])]
  monday = settle_at(paper, sitting, [
    Recorded { on: "A", noes: ["Ann"] },
    Recorded { on: "B", ayes: ["Bob", "Cat"] },
  ])

  expect monday.totals() == [inquorate("A", 0, 1)]
  expect monday.held() == [Hold { question: "B", held_for: ["A"] }]
  expect set_aside(monday) == ["B Bob aye question_held", "B Cat aye question_held"]

  tuesday = resume(monday, sitting, [Recorded { on: "A", noes: ["Ann", "Bob"] }])
  if_a = after("A", :if_agreed)
  expect tuesday.totals() == [rejected("A", 0, 2)]
  expect tuesday.lapsed() == [Lapse { question: "B", unmet: [if_a, if_a] }]
  expect tuesday.set_aside().is_empty()
}
