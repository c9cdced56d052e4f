// Finds the open questions that another one is held for.

part of divisions

// The open questions so far, by their positions on the paper.
type OpenQuestions { by_id: Map<Text, Int> = Map(), by_parent: Map<Text, List<Int>> = Map() }

fn OpenQuestions.add(edit self, question: Question, at: Int) {
  @by_id[question.id] = at
  if question.amends is some(parent) { @by_parent.get_or_insert(parent, []).push(at) }
}

// Returns the positions of the open questions that this one directly waits for, in order and once
// each.
fn OpenQuestions.open_waits_of(self, question: Str, conditions: [Dependency]) -> List<Int> {
  claim result.strictly_sorted((a, b) => a < b)
  claim every at: Int { result.has(at) == @is_open_wait_of(at, question, conditions) }

  var open_waits = conditions.filter_map(dependency => @by_id.get(dependency.on))
  if @by_parent.get(question) is some(amendments) { open_waits.extend(amendments) }
  open_waits.sort()
  open_waits.dedup()
  open_waits
}

spec fn OpenQuestions.is_open_wait_of(
  self,
  at: Int,
  question: Str,
  conditions: [Dependency],
) -> Bool {
  @is_amendment(at, question) or any dependency in conditions { @by_id.get(dependency.on) == at }
}

spec fn OpenQuestions.is_amendment(self, at: Int, parent: Str) -> Bool {
  @by_parent.get(parent) is some(amendments) and amendments.has(at)
}

// Just the open ones among these results are here, under their own ids and their parents'.
spec fn OpenQuestions.are_those_of(self, divisions: [Division], paper: Paper) -> Bool {
  divisions.size <= paper.questions.size
    and (every at, division in divisions {
      if not division.outcome.is_final {
        @by_id.get(paper.questions[at].id) == at
          and if paper.questions[at].amends is some(parent) { @is_amendment(at, parent) }
      }
    })
    and (every id, at in @by_id { is_open_at(divisions, at) and paper.questions[at].id == id })
    and every parent, amendments in @by_parent {
      every at in amendments {
        is_open_at(divisions, at) and paper.questions[at].amends == parent
      }
    }
}

spec fn is_open_at(divisions: [Division], at: Int) -> Bool {
  0 <= at < divisions.size and not divisions[at].outcome.is_final
}

proof fn open_waits_are_found(
  open: OpenQuestions,
  done: [Division],
  paper: Paper,
  open_waits: [Int],
) {
  require done.size < paper.questions.size, open.are_those_of(done, paper)
  require open_waits.strictly_sorted((a, b) => a < b)
  require every at: Int {
    open_waits.has(at)
      == open.is_open_wait_of(at, paper.questions[done.size].id, paper.conditions[done.size])
  }

  claim open_waits == open_waits_after(done, paper)

  prove every at in open_waits {
    is_open_at(done, at) and paper.waits_for_position(done.size, at)
  }

  prove every at in open_waits_after(done, paper) { open_waits.has(at) }

  same_members_sorted(open_waits, open_waits_after(done, paper), (a, b) => a < b)
}
