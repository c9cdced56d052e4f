// Short ways to write a paper.

import divisions { Condition, Dependency, Paper, Question }

pub fn after(on: Str, put: Condition) -> Dependency { Dependency { on, put } }

// A question whose own conditions are all on one other.
pub fn conditional(id: Str, on: Str, conditions: [Condition], amends: Text? = none) -> Question {
  Question { id, depends_on: conditions.map(put => after(on, put)), amends }
}

// Loads the questions, and returns their ids in the order that they'd be settled.
pub fn order_of(questions: [Question]) -> List<Text> {
  Paper.load(questions).questions.map(question => question.id)
}
