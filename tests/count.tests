import divisions { Division, Paper, Question, SetAside, Vote }
import ./helpers/papers { conditional }

// Settles a paper with one question. Everyone but the member called "barred" is eligible.
fn divide(roll: [Text], ayes: [Text], noes: [Text]) -> Division {
  vote_of = Map.of(ayes, member => (member, Vote.aye))
  report = Paper.load([Question { id: "q" }]).settle(
    roll,
    (member, _) => if noes.any(name => name == member) { :no } else { vote_of.get(member) },
    (member, _) => member != "barred",
  )

  report.divisions[0]
}

test "a majority agrees to a question, and a member who didn't vote isn't counted" {
  division = divide(["ann", "bob", "cat", "dan"], ayes: ["dan", "ann"], noes: ["bob"])
  expect (division.outcome, division.ayes, division.noes) == (:agreed, 2, 1)
  expect division.counted.map(ballot => ballot.member) == ["ann", "bob", "dan"]
  expect division.set_aside.is_empty()
}

test "a tie is rejected, and so is a question that nobody voted on" {
  expect divide(["ann", "bob"], ayes: ["ann"], noes: ["bob"]).outcome == :rejected
  expect divide(["ann", "bob"], ayes: [], noes: []).outcome == :rejected
  expect divide([], ayes: [], noes: []).outcome == :rejected
}

test "a member who is on the roll twice is counted once" {
  division = divide(["ann", "bob", "ann"], ayes: ["ann"], noes: ["bob"])
  expect (division.outcome, division.ayes, division.noes) == (:rejected, 1, 1)
}

test "names are compared exactly" {
  division = divide(["ann", "Ann", "ann "], ayes: ["Ann", "ann "], noes: ["ann"])
  expect (division.outcome, division.ayes, division.noes) == (:agreed, 2, 1)
}

test "votes are in the order of the roll, where a repeated name keeps its first place" {
  paper = Paper.load([Question { id: "put" }, conditional("moot", "put", [:if_agreed])])

  report = paper.settle(
    ["dan", "zoe", "ann", "eve", "bob", "dan", "cat", "zoe"],
    (member, _) => if member == "ann" { Vote.aye } else { Vote.no },
    (member, _) => member != "zoe" and member != "bob",
  )

  expect report.divisions[0].counted.map(ballot => ballot.member) == ["dan", "ann", "eve", "cat"]
  expect report.divisions[0].set_aside.map(entry => entry.member) == ["zoe", "bob"]
  expect report.set_aside().map(entry => entry.member)
    == ["zoe", "bob", "dan", "zoe", "ann", "eve", "bob", "cat"]
}

test "an ineligible member can't break a tie, and their vote is set aside" {
  division = divide(["ann", "barred", "bob"], ayes: ["ann", "barred"], noes: ["bob"])
  expect (division.outcome, division.ayes, division.noes) == (:rejected, 1, 1)
  expect division.set_aside
    == [SetAside { question: "q", member: "barred", vote: :aye, reason: :member_ineligible }]
}

test "a member may be eligible on one question and not on another" {
  paper = Paper.load([Question { id: "roads" }, Question { id: "own pay" }])
  report = paper.settle(["ann"], (_, _) => Vote.aye, (_, question) => question != "own pay")
  expect report.get("roads")?.ayes == 1 and report.get("own pay")?.ayes == 0
  expect report.get("rail") is none
}

data Unreadable { member: Text }

fn unreadable(member: Str) -> Bool { fail Unreadable { member } }

test "a lookup that fails isn't taken for an abstention, or for an ineligible member" {
  paper = Paper.load([Question { id: "q" }])
  expect paper.settle(
    ["ann"],
    (_, _) => Vote.aye,
    (member, _) => unreadable(member),
  ) fails Unreadable { member: "ann" }
  expect paper.settle(
    ["ann"],
    (member, _) => fail Unreadable { member },
    (_, _) => true,
  ) fails Unreadable { member: "ann" }
}
