import divisions { InvalidProxy, Proxy, Question, Share, Sitting, UnknownChair }
import ./helpers/house { Recorded, divide, resume, roll, settle_at, sitting_with }
import ./helpers/papers { conditional }
import ./helpers/reports {
  agreed, counted, inquorate, outcomes, rejected, set_aside, with_casting_vote,
}

test "a holder's vote is cast for the member too, at the member's place on the roll" {
  report = divide(sitting_with([("Ann", "Bob")]), ayes: ["Bob"], noes: ["Cat"])
  expect report.totals() == [agreed("A", 2, 1)]
  expect counted(report) == ["A Ann aye by Bob", "A Bob aye", "A Cat no"]
  expect divide(Sitting(roll, quorum: 0), ayes: ["Bob"], noes: ["Cat"]).totals()
    == [rejected("A", 1, 1)]
}

test "several proxies make a special majority, and none is cast where the holder didn't vote" {
  paper = [Question { id: "A", least_share: Share { ayes: 3, of: 5 } }, Question { id: "B" }]
  report = settle_at(paper, sitting_with([("Dan", "Ann"), ("Eve", "Ann")]), [
    Recorded { on: "A", ayes: ["Ann"], noes: ["Bob", "Cat"] },
    Recorded { on: "B", ayes: ["Bob"] },
  ])

  expect report.totals() == [agreed("A", 3, 2), agreed("B", 1, 0)]
  expect counted(report)
    == ["A Ann aye", "A Bob no", "A Cat no", "A Dan aye by Ann", "A Eve aye by Ann", "B Bob aye"]
  expect report.set_aside().is_empty()
}

test "a proxy vote counts toward the quorum and a tie" {
  sitting = sitting_with([("Ann", "Bob")], quorum: 4, chair: "Eve")
  expect divide(sitting, ayes: ["Bob"], noes: ["Cat", "Dan", "Eve"]).totals()
    == [with_casting_vote(rejected("A", 2, 3))]

  short = divide(sitting, ayes: ["Bob"], noes: ["Cat", "Eve"])
  expect short.totals() == [inquorate("A", 2, 1)]
  expect set_aside(short) == ["A Eve no casting_vote_not_needed"]
}

test "an ineligible holder casts no proxy vote" {
  report = divide(sitting_with([("Ann", "Bob")]), ayes: ["Bob"], noes: ["Cat"], ineligible: ["Bob"])
  expect report.totals() == [rejected("A", 0, 1)]
  expect set_aside(report) == ["A Bob aye member_ineligible"]
}

test "a proxy isn't passed on, either up or down the roll" {
  report = divide(sitting_with([("Ann", "Bob"), ("Bob", "Cat")]), ayes: ["Cat"])
  expect report.totals() == [agreed("A", 2, 0)]
  expect counted(report) == ["A Bob aye by Cat", "A Cat aye"] and report.set_aside().is_empty()
  expect counted(divide(sitting_with([("Bob", "Ann"), ("Cat", "Bob")]), ayes: ["Ann"]))
    == ["A Ann aye", "A Bob aye by Ann"]
}

test "a proxy vote on a lapsed question is set aside, and an ineligible holder still casts none" {
  moot = conditional("B", "A", [:unless_agreed])
  is_barred = each(false, true)
  report = settle_at([Question { id: "A" }, moot], sitting_with([("Ann", "Bob")]), [
    Recorded { on: "A", ayes: ["Bob"] },
    Recorded { on: "B", noes: ["Bob"], ineligible: if is_barred { ["Bob"] } else { [] } },
  ])

  expect report.totals() == [agreed("A", 2, 0)] and outcomes(report) == ["A agreed", "B lapsed"]
  expect set_aside(report)
    == if is_barred {
      ["B Bob no question_lapsed"]
    } else {
      ["B Ann no by Bob question_lapsed", "B Bob no question_lapsed"]
    }
}

test "proxies belong to one sitting, and a final result keeps its proxy votes" {
  after_b = conditional("C", "B", [:regardless])
  paper = [Question { id: "A" }, Question { id: "B" }, after_b]
  first = settle_at(paper, sitting_with([("Ann", "Bob")], quorum: 3), [
    Recorded { on: "A", ayes: ["Bob", "Cat"] },
    Recorded { on: "B", ayes: ["Bob"] },
    Recorded { on: "C", ayes: ["Bob"] },
  ])

  expect first.totals() == [agreed("A", 3, 0), inquorate("B", 2, 0)]
  expect outcomes(first) == ["A agreed", "B inquorate", "C held"]
  expect set_aside(first) == ["C Ann aye by Bob question_held", "C Bob aye question_held"]

  records = [Recorded { on: "B", noes: ["Bob", "Cat"] }, Recorded { on: "C", ayes: ["Bob", "Cat"] }]
  second = resume(first, sitting_with([("Dan", "Cat")], quorum: 3), records)

  expect second.totals() == [agreed("A", 3, 0), rejected("B", 0, 3), agreed("C", 3, 0)]
  expect counted(second) == [
    "A Ann aye by Bob", "A Bob aye", "A Cat aye",
    "B Bob no", "B Cat no", "B Dan no by Cat",
    "C Bob aye", "C Cat aye", "C Dan aye by Cat",
  ]
}

test "a member's own vote stands, and no proxy vote is cast for them" {
  sitting = sitting_with([("Ann", "Bob"), ("Bob", "Ann")])
  opposed = divide(sitting, ayes: ["Bob"], noes: ["Ann"])
  expect counted(opposed) == ["A Ann no", "A Bob aye"] and opposed.set_aside().is_empty()
  expect counted(divide(sitting, ayes: ["Ann", "Bob"])) == ["A Ann aye", "A Bob aye"]

  barred = divide(sitting, ayes: ["Bob"], noes: ["Ann"], ineligible: ["Ann"])
  expect counted(barred) == ["A Bob aye"] and set_aside(barred) == ["A Ann no member_ineligible"]
}

test "an ineligible member isn't counted by proxy" {
  report = divide(sitting_with([("Ann", "Bob")]), ayes: ["Bob"], noes: ["Cat"], ineligible: ["Ann"])
  expect report.totals() == [rejected("A", 1, 1)]
  expect set_aside(report) == ["A Ann aye by Bob member_ineligible"]
}

test "a proxy vote for the chair only breaks a tie, and doesn't make a quorum" {
  sitting = sitting_with([("Eve", "Bob")], quorum: 2, chair: "Eve")
  tied = divide(sitting, ayes: ["Bob"], noes: ["Cat"])
  expect tied.totals() == [with_casting_vote(agreed("A", 2, 1))]
  expect counted(tied) == ["A Bob aye", "A Cat no", "A Eve aye by Bob"]

  untied = divide(sitting, ayes: ["Bob"], noes: ["Cat", "Dan"])
  expect untied.totals() == [rejected("A", 1, 2)]
  expect set_aside(untied) == ["A Eve aye by Bob casting_vote_not_needed"]
  expect divide(sitting, ayes: ["Bob"]).totals() == [inquorate("A", 1, 0)]
}

test "an ineligible member's proxy vote makes no quorum, and on a held question it's held" {
  paper = [Question { id: "A" }, conditional("B", "A", [:regardless])]
  records = ["A", "B"].map(on => Recorded { on, ayes: ["Bob"], ineligible: ["Ann"] })
  report = settle_at(paper, sitting_with([("Ann", "Bob")], quorum: 2), records)
  expect report.totals() == [inquorate("A", 1, 0)] and outcomes(report) == ["A inquorate", "B held"]
  expect set_aside(report) == [
    "A Ann aye by Bob member_ineligible",
    "B Ann aye by Bob question_held",
    "B Bob aye question_held",
  ]
}

test "a special majority is judged after a casting vote that's cast by proxy" {
  paper = [
    Question { id: "A", least_share: Share { ayes: 2, of: 3 } },
    Question { id: "B", least_share: Share { ayes: 3, of: 4 } },
  ]

  records = ["A", "B"].map(on => Recorded { on, ayes: ["Bob"], noes: ["Cat"] })
  expect settle_at(paper, sitting_with([("Eve", "Bob")], chair: "Eve"), records).totals()
    == [with_casting_vote(agreed("A", 2, 1)), with_casting_vote(rejected("B", 2, 1))]
}

test "a proxy can't be held by a stranger, by its own member or by the chair" {
  holder: Text = each("Rob", "bob", "", "Ann", "Eve")
  expect sitting_with([("Ann", holder)], chair: "Eve") fails InvalidProxy {
    member: "Ann",
    has_several_holders: false,
  }
}

test "a proxy for someone who isn't on the roll is refused" {
  expect sitting_with([("Anne", "Bob")]) fails InvalidProxy {
    member: "Anne",
    has_several_holders: false,
  }
}

test "a chair who isn't on the roll is reported before a proxy" {
  expect sitting_with([("Ann", "Rob")], chair: "Eva") fails UnknownChair { chair: "Eva" }
}

test "of several invalid proxies, the first that was given is named" {
  proxies: List<(Text, Text)> = [("Cat", "Bob"), ("Dan", "Dan"), ("Ann", "Rob")]
  expect sitting_with(proxies) fails InvalidProxy { member: "Dan", has_several_holders: false }
}

test "a member with two holders is refused, in either order" {
  (first, second) = each(("Cat", "Bob"), ("Bob", "Cat"), ("Ann", "Bob"), ("Bob", "Rob"))
  expect sitting_with([("Ann", first), ("Ann", second)]) fails InvalidProxy {
    member: "Ann",
    has_several_holders: true,
  }
}

test "the same line twice is one proxy" {
  report = divide(sitting_with([("Ann", "Bob"), ("Ann", "Bob")]), ayes: ["Bob"], noes: ["Cat"])
  expect report.totals() == [agreed("A", 2, 1)]
  expect counted(report) == ["A Ann aye by Bob", "A Bob aye", "A Cat no"]
}

test "the member who's named is the first to have a line, wherever their fault shows" {
  register: List<(Text, Text)> = [("Ann", "Bob"), ("Dan", "Rob"), ("Ann", "Cat")]
  expect sitting_with(register) fails InvalidProxy { member: "Ann", has_several_holders: true }
  expect sitting_with([register[1], register[0], register[2]]) fails InvalidProxy {
    member: "Dan",
    has_several_holders: false,
  }

  expect sitting_with(register, chair: "Eva") fails UnknownChair { chair: "Eva" }
}

test "giving a sitting its proxies replaces any that it had, and changes nothing else" {
  first = sitting_with([("Ann", "Bob")], quorum: 3, chair: "Eve")
  second = first.with_proxies([Proxy { member: "Dan", holder: "Cat" }])
  expect second.proxies.into_list() == [("Dan", "Cat")]
  expect second.roll == roll and second.quorum == 3 and second.chair == "Eve"
}

expect "{InvalidProxy { member: "Ann" }}"
  == "Ann's proxy has to be between two members of the roll, and can't be held by the chair"

expect "{InvalidProxy { member: "Ann", has_several_holders: true }}"
  == "Ann's proxy is listed with more than one holder"
