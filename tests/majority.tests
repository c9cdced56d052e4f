import divisions { Paper, Question, Share, Total, Vote }
import ./helpers/papers { after, conditional }
import ./helpers/reports { agreed, rejected }

const two_thirds = Share { ayes: 2, of: 3 }

// The same members vote aye, and the same ones no, on every question.
fn totals(questions: [Question], ayes: Size, noes: Size) -> List<Total> {
  roll = List.filled_by(ayes + noes, at => Text("{at}"))
  in_favor = Set.of(roll[..ayes])
  Paper.load(questions)
    .settle(roll, (member, _) => if in_favor.has(member) { Vote.aye } else { :no }, (_, _) => true)
    .totals()
}

fn is_agreed(ayes: Size, noes: Size, least_share: Share? = none, least_ayes: Size = 0) -> Bool {
  totals([Question { id: "A", least_share, least_ayes }], ayes, noes)[0].is_agreed
}

test "a question that falls short is rejected, and its amendment doesn't need its majority" {
  questions = [
    Question { id: "A", least_share: two_thirds },
    Question { id: "A1", amends: "A" },
    conditional("B", "A", [:if_rejected]),
  ]

  expect totals(questions, ayes: 3, noes: 2)
    == [agreed("A1", 3, 2), rejected("A", 3, 2), agreed("B", 3, 2)]
}

test "a share is compared exactly" {
  expect is_agreed(2, 1, two_thirds)
  expect not is_agreed(2, 1, Share { ayes: 667, of: 1000 })
  expect is_agreed(2, 0, Share { ayes: 1, of: 1 })
  expect not is_agreed(649, 1, Share { ayes: 1, of: 1 })
}

test "a share is exact even in the largest numbers" {
  third = Int.max_value() / 3
  expect is_agreed(400, 200, Share { ayes: 2 * third, of: 3 * third })
  expect not is_agreed(400, 200, Share { ayes: 2 * third + 1, of: 3 * third })
}

test "a question may need a number of ayes, alone or with a share" {
  expect is_agreed(3, 2, least_ayes: 3)
  expect not is_agreed(2, 0, least_ayes: 3)
  expect is_agreed(3, 1, two_thirds, least_ayes: 3)
  expect not is_agreed(2, 1, two_thirds, least_ayes: 3)
  expect not is_agreed(3, 2, two_thirds, least_ayes: 3)
}

test "more ayes than noes are always needed too" {
  expect not is_agreed(1, 2, Share { ayes: 1, of: 3 })
  expect not is_agreed(2, 2, Share { ayes: 1, of: 2 }, least_ayes: 2)
  expect not is_agreed(0, 0, two_thirds)
}

test "a share that isn't above nothing and at most the whole is refused" {
  (ayes, of) = each((0, 3), (4, 3), (1, 0), (0, 0), (-1, 3), (1, -3), (-2, -3), (-3, -2))
  expect is_agreed(2, 1, Share { ayes, of }) fails :invalid_share("A")
}

test "only a repeated id is reported before an invalid share" {
  invalid = Question { id: "A", least_share: Share { ayes: 4, of: 3 } }
  others = [
    conditional("unknown", "x", [:regardless]),
    Question { id: "orphan", amends: "x" },
    Question { id: "circle", amends: "circle" },
    Question { id: "impossible", depends_on: [after("A", :if_agreed), after("A", :if_rejected)] },
  ]

  for other in others {
    expect Paper.load([other, invalid]) fails :invalid_share("A")
  }

  expect Paper.load([invalid, Question { id: "B" }, Question { id: "B" }]) fails :repeated_question(
    "B"
  )
}
