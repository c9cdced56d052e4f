// Finds the open questions that another one is held for.

part of divisions

// The open questions so far, by their positions on the paper.
type OpenQuestions { by_id: Map<Text, Int> = Map(), by_parent: Map<Text, List<Int>> = Map() }

fn OpenQuestions.add(edit self, question: Question, at: Int) {
  @by_id[question.id] = at
  if question.amends is some(parent) { @by_parent.get_or_insert(parent, []).push(at) }
}

// Returns the positions of those that a question directly waits for, in order and once each.
fn OpenQuestions.awaited_by(self, question: Str, conditions: [Dependency]) -> List<Int> {
  var awaited = conditions.filter_map(dependency => @by_id.get(dependency.on))
  if @by_parent.get(question) is some(amendments) { awaited.extend(amendments) }
  awaited.sort()
  awaited.dedup()
  awaited
}
