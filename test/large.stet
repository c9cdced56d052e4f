// Settles papers that are far larger than a real one: a wide house, and a very long chain.
// It also refuses a very long circle.
import divisions { Dependency, Paper, Question, Vote }

data WrongReport { questions: Int, members: Int }

// Each question needs the next one to be agreed, so the whole paper has to be reversed. The middle
// one is rejected, and the half that's listed before it lapses.
fn settle_chain(questions: Size, members: Size) {
  paper = Paper.load(List.filled_by(questions, at => Question {
    id: "{at}",
    depends_on: if at + 1 < questions {
      [Dependency { on: "{at + 1}", put: :if_agreed }]
    } else {
      []
    },
  }))

  half = questions / 2
  middle = "{half}"
  report = paper.settle(
    List.filled_by(members, at => "member {at}"),
    (_, question) => if question == middle { Vote.no } else { Vote.aye },
    (_, _) => true,
  )

  totals = report.totals()
  is_right = totals.size == questions - half
    and totals.all(total => total.ayes + total.noes == members)
    and report.lapsed().size == half
    and report.set_aside().size == half * members
  if not is_right { fail WrongReport { questions, members } }
}

data WrongRefusal { questions: Int }

// Each link of a circle is checked before it's named, which mustn't make a long one slow.
fn refuse_circle(questions: Size) {
  _ = Paper.load(List.filled_by(questions, at => Question {
    id: "{at}",
    depends_on: [Dependency { on: "{(at + 1) % questions}", put: :regardless }],
  })) catch :circular(ids) {
    if ids.size == questions { return }
    fail WrongRefusal { questions }
  }

  fail WrongRefusal { questions }
}

fn main() {
  settle_chain(questions: 1_000, members: 3_000)
  settle_chain(questions: 200_000, members: 3)
  refuse_circle(questions: 200_000)
}
