// A clerk's office settles a day's paper, and prints what it would publish.
import divisions { Dependency, Paper, Question, Report, Vote }

// The questions as they're printed on the ballot paper.
fn todays_paper() -> Paper {
  Paper.load([
    Question { id: "Main question" },
    // This leaves out the motion's last sentence.
    Question { id: "Amendment 1", amends: "Main question" },
    // This rewords that sentence, so it needs it to be still there.
    Question {
      id: "Amendment 2",
      amends: "Main question",
      depends_on: [Dependency { on: "Amendment 1", put: :unless_agreed }],
    },
    // This changes the new wording, and falls with it.
    Question { id: "Amendment 2a", amends: "Amendment 2" },
  ])
}

data Member { is_suspended: Bool = false, votes: Map<Text, Vote> }

fn todays_records() -> Map<Text, Member> {
  Map.of_pairs([
    ("Adams", Member { votes: Map.of_pairs([("Amendment 1", :aye), ("Main question", :aye)]) }),
    ("Bose", Member { votes: Map.of_pairs([("Amendment 1", :no), ("Amendment 2", :aye)]) }),
    ("Clark", Member { votes: Map.of_pairs([("Amendment 1", :aye), ("Amendment 2a", :no)]) }),
    ("Diaz", Member { is_suspended: true, votes: Map.of_pairs([("Amendment 1", :no)]) }),
  ])
}

fn print_report(report: Report) {
  Console.print("Totals")
  for total in report.totals() {
    decision = if total.is_agreed { "agreed" } else { "rejected" }
    Console.print("  {total.question}: ayes {total.ayes}, noes {total.noes}, {decision}")
  }

  Console.print("Lapsed")
  for lapse in report.lapsed() {
    causes = lapse.unmet.map(dependency => dependency.on)
    Console.print("  {lapse.question}, after {causes.join(" and ")}")
  }

  Console.print("Set aside")
  for entry in report.set_aside() {
    reason = match entry.reason {
      :question_lapsed => "the question lapsed"
      :member_ineligible => "the member was ineligible"
      :question_held => "the question was held"
      :casting_vote_not_needed => "no casting vote was needed"
    }

    Console.print("  {entry.question}: {entry.member} voted {entry.vote.name}, but {reason}")
  }
}

fn main() {
  records = todays_records()
  report = todays_paper().settle(
    roll: records.keys(),
    vote_of: (member, question) => records[member].votes.get(question),
    is_eligible: (member, _) => not records[member].is_suspended,
  )

  print_report(report)
}
