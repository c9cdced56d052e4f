import divisions { Division, Paper, Question, SetAside, Vote }
import ./helpers/house { Recorded, settle }
import ./helpers/papers { conditional }

// Returns the result of a paper's one question, on which only "barred" is ineligible.
fn division_among(members: [Text], ayes: [Text], noes: [Text]) -> Division {
  records = [Recorded { on: "q", ayes, noes, ineligible: ["barred"] }]
  settle([Question { id: "q" }], members, records).divisions[0]
}

test "a majority agrees to a question, and a member who didn't vote isn't counted" {
  division = division_among(["ann", "bob", "cat", "dan"], ayes: ["dan", "ann"], noes: ["bob"])
  expect (division.outcome, division.ayes, division.noes) == (:agreed, 2, 1)
  expect division.counted.map(ballot => ballot.member) == ["ann", "bob", "dan"]
  expect division.set_aside.is_empty()
}

test "a tie is rejected, and so is a question that nobody voted on" {
  expect division_among(["ann", "bob"], ayes: ["ann"], noes: ["bob"]).outcome == :rejected
  expect division_among(["ann", "bob"], ayes: [], noes: []).outcome == :rejected
  expect division_among([], ayes: [], noes: []).outcome == :rejected
}

test "a member who is on the roll twice is counted once" {
  division = division_among(["ann", "bob", "ann"], ayes: ["ann"], noes: ["bob"])
  expect (division.outcome, division.ayes, division.noes) == (:rejected, 1, 1)
}

test "names are compared exactly" {
  division = division_among(["ann", "Ann", "ann "], ayes: ["Ann", "ann "], noes: ["ann"])
  expect (division.outcome, division.ayes, division.noes) == (:agreed, 2, 1)
}

test "votes are in the order of the roll, where a repeated name keeps its first place" {
  paper = Paper.load([Question { id: "put" }, conditional("moot", "put", [:if_agreed])])

  report = paper.settle(
    ["dan", "zoe", "ann", "eve", "bob", "dan", "cat", "zoe"],
    (member, _) => if member == "ann" { Vote.aye } else { Vote.no },
    (member, _) => member != "zoe" and member != "bob",
  )

  expect report.divisions[0].counted.map(ballot => ballot.member) == ["dan", "ann", "eve", "cat"]
  expect report.divisions[0].set_aside.map(entry => entry.member) == ["zoe", "bob"]
  expect report.set_aside().map(entry => entry.member)
    == ["zoe", "bob", "dan", "zoe", "ann", "eve", "bob", "cat"]
}

test "an ineligible member can't break a tie, and their vote is set aside" {
  division = division_among(["ann", "barred", "bob"], ayes: ["ann", "barred"], noes: ["bob"])
  expect (division.outcome, division.ayes, division.noes) == (:rejected, 1, 1)
  expect division.set_aside
    == [SetAside { question: "q", member: "barred", vote: :aye, reason: :member_ineligible }]
}

test "a member may be eligible on one question and not on another" {
  paper = Paper.load([Question { id: "roads" }, Question { id: "own pay" }])
  report = paper.settle(["ann"], (_, _) => Vote.aye, (_, question) => question != "own pay")
  expect report.get("roads")?.ayes == 1 and report.get("own pay")?.ayes == 0
  expect report.get("rail") is none
}
