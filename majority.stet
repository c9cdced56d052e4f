// The majority that a question needs.

part of divisions

// A fraction of a question's counted votes, so that two thirds is `Share { ayes: 2, of: 3 }`.
pub data Share { ayes: Int, of: Int }

fn Share.is_valid(self) -> Bool { 0 < @ayes <= @of }

// The shares are compared by multiplying out, in 128 bits, so nothing is rounded or overflows.
fn Question.is_carried_by(self, ayes: Size, noes: Size) -> Bool {
  claim result == is_majority(self, ayes, noes)

  if ayes <= noes or ayes < @least_ayes { return false }
  share = @least_share else return true
  i128(ayes) * share.of >= i128(ayes + noes) * share.ayes
}

spec fn is_majority(question: Question, ayes: Int, noes: Int) -> Bool {
  opaque

  ayes > noes
    and ayes >= question.least_ayes
    and if question.least_share is some(share) { ayes * share.of >= share.ayes * (ayes + noes) }
}

fn check_shares(questions: [Question]) fails PaperError {
  claim succeeds == shares_are_valid(questions)
  claim if fails PaperError(fault) { has_fault(questions, fault) and fault is :invalid_share(_) }

  for question in questions {
    if question.least_share is some(share) and not share.is_valid() {
      fail :invalid_share(question.id)
    }
  }
}
