// What can become of a question at a sitting.

part of divisions

// A result that isn't final is open, and is settled afresh if the report is resumed.
pub table Outcome | is_put: Bool | is_final: Bool {
  agreed          | true         | true
  rejected        | true         | true
  lapsed          | false        | true
  inquorate       | true         | false
  held            | false        | false
}

claim every outcome: Outcome {
  outcome.is_final == (outcome is not :inquorate | :held)
    and outcome.is_put == (outcome is not :lapsed | :held)
}
