import divisions { Paper, Proxy, Question, Report, Sitting, Vote }
import ./helpers/house { Recorded, resume, roll, settle_at, sitting_with, votes_in }
import ./helpers/papers { after, conditional }
import ./helpers/reports { agreed, inquorate, missed, outcomes, rejected }

test "a vote under an id that isn't exactly the paper's is named" {
  id: Text = each("A ", "a", "")
  records = [Recorded { on: "A", ayes: ["Bob"] }]
  report = settle_at([Question { id }], Sitting(roll, quorum: 0), records)
  expect report.totals() == [rejected(id, 0, 0)]
  expect missed(report, votes_in(records)) == ["A Bob aye"]
}

test "a vote by someone who isn't exactly on the roll is named, and no other" {
  stranger: Text = each("Rob", "bob", "Bob ")
  records = [Recorded { on: "A", ayes: ["Bob"], noes: [stranger] }]
  report = settle_at([Question { id: "A" }], Sitting(roll, quorum: 0), records)
  expect report.totals() == [agreed("A", 1, 0)]
  expect missed(report, votes_in(records)) == ["A {stranger} no"]
}

test "a vote that's set aside for any reason isn't named, and nor is a proxy vote" {
  paper = [
    Question { id: "A" },
    conditional("B", "A", [:unless_agreed]),
    Question { id: "C" },
    conditional("D", "C", [:regardless]),
  ]

  records = ["A", "B", "C", "D"].map(on => Recorded {
    on,
    ayes: if on == "C" { ["Eve"] } else { ["Bob", "Dan", "Eve"] },
    ineligible: ["Dan"],
  })

  sitting =
    Sitting(roll, quorum: 2, chair: "Eve").with_proxies([Proxy { member: "Ann", holder: "Bob" }])
  report = settle_at(paper, sitting, records)
  expect report.totals() == [agreed("A", 2, 0), inquorate("C", 0, 0)]
  expect outcomes(report) == ["A agreed", "B lapsed", "C inquorate", "D held"]
  expect missed(report, votes_in(records)).is_empty()
}

test "a vote that the lookup lost or changed is named, even if a proxy vote took its place" {
  is_eligible = each(true, false)
  sitting = Sitting(roll, quorum: 0).with_proxies([Proxy { member: "Ann", holder: "Bob" }])
  report = settle_at([Question { id: "A" }], sitting, [
    Recorded { on: "A", ayes: ["Bob", "Cat"], ineligible: if is_eligible { [] } else { ["Ann"] } },
  ])

  votes = votes_in([Recorded { on: "A", ayes: ["Ann", "Bob"], noes: ["Cat"] }])
  expect missed(report, votes) == ["A Ann aye", "A Cat no"]
}

test "an office notices a member who was left off the roll" {
  words_stay = after("remove", :unless_agreed)
  paper =
    Paper.load([Question { id: "remove" }, Question { id: "reword", depends_on: [words_stay] }])
  votes = Map<(Text, Text), Vote>.of_pairs([
    (("ann", "remove"), :aye),
    (("barred", "remove"), :no),
    (("ann", "reword"), :aye),
    (("bob", "reword"), :no),
  ])

  has_bob = each(true, false)
  members: List<Text> = if has_bob { ["ann", "barred", "bob"] } else { ["ann", "barred"] }
  report = paper.settle(
    members,
    (member, question) => votes.get((member, question)),
    (member, _) => member != "barred",
  )

  expect missed(report, votes) == if has_bob { [] } else { ["reword bob no"] }
}

// A proxy vote mustn't set the check off, or hide a missed member.
test "an office with proxies still notices a member who was left off the roll" {
  votes = Map<(Text, Text), Vote>.of_pairs([
    (("Bob", "A"), :aye),
    (("Fay", "A"), :no),
    (("Bob", "B"), :no),
    (("Bob", "C"), :no),
    (("Ann", "C"), :aye),
  ])

  report = Paper.load([Question { id: "A" }, Question { id: "B" }, Question { id: "C" }]).settle_at(
    sitting_with([("Ann", "Bob")]),
    (member, question) => votes.get((member, question)),
    (member, question) => member != "Ann" or question != "B",
  )

  expect missed(report, votes) == ["A Fay no"]
}

// A is agreed, B lapses and C is inquorate.
fn monday() -> Report {
  paper = [Question { id: "A" }, conditional("B", "A", [:unless_agreed]), Question { id: "C" }]
  settle_at(paper, Sitting(roll, quorum: 2), [
    Recorded { on: "A", ayes: ["Ann", "Bob"], noes: ["Cat"] },
    Recorded { on: "B", ayes: ["Ann", "Cat"] },
    Recorded { on: "C", ayes: ["Ann"] },
  ])
}

test "a vote on a question that was already final is named, even if it repeats an earlier one" {
  records = [
    Recorded { on: "A", ayes: ["Ann"] },
    Recorded { on: "B", noes: ["Dan"] },
    Recorded { on: "C", ayes: ["Ann", "Dan"] },
  ]

  first = monday()
  expect first.divisions
      .filter(division => not division.outcome.is_final)
      .map(division => division.question)
    == ["C"]

  second = resume(first, Sitting(roll, quorum: 2), records)
  expect second.divisions[..2] == first.divisions[..2]
  expect second.totals()[1] == agreed("C", 2, 0)
  expect missed(second, votes_in(records), earlier: first) == ["A Ann aye", "B Dan no"]
}

test "a finished report that's resumed misses every vote" {
  records = [Recorded { on: "C", ayes: ["Ann", "Dan"] }]
  sitting = Sitting(roll, quorum: 2)
  finished = resume(monday(), sitting, records)
  expect missed(resume(finished, sitting, records), votes_in(records), earlier: finished)
    == ["C Ann aye", "C Dan aye"]
}

test "a third sitting's missed votes are named in the order of its records" {
  sitting = Sitting(roll, quorum: 2)
  first = settle_at([Question { id: "A" }, Question { id: "B" }], sitting, [])
  second = resume(first, sitting, [Recorded { on: "A", ayes: ["Ann", "Bob"] }])
  expect outcomes(second) == ["A agreed", "B inquorate"]

  votes = Map<(Text, Text), Vote>.of_pairs([
    (("Eve", "B"), :aye),
    (("Ann", "A"), :aye),
    (("Bob", "B"), :no),
    (("Cat", "B"), :no),
  ])

  third = second.resume(
    Sitting(["Ann", "Bob", "Cat", "Dan"], quorum: 2),
    (member, question) => votes.get((member, question)),
    (_, _) => true,
  )

  expect third.totals() == [agreed("A", 2, 0), rejected("B", 0, 2)]
  expect missed(third, votes, earlier: second) == ["B Eve aye", "A Ann aye"]
}
