// Compares the package's verdict on a default or an example with the validator's.

import schemadoc { Declaration, Refusal, input, named }
import ../generators/candidates { Candidate }
import ../helpers/refused { refusal_of }
import ./validator

// Expects a candidate's holder to get this refusal just if the validator rejects the value, and
// plenty of each outcome. The validator reads the input schema that `judged_by` gives its type.
pub fn expect_agreement_with_validator(
  candidates: [Candidate],
  judged_by: fn([Declaration]) -> List<Declaration>,
  holder_of: fn(Candidate) -> Declaration,
  refusal: Refusal,
) {
  var allowed = 0, refused = 0
  for candidate in candidates {
    schema = schemadoc.document(judged_by(candidate.declared), [input(candidate.type)]).tree()
    holder = holder_of(candidate)
    found = refusal_of(candidate.declared + [holder], [input(named(holder.name))])
    if validator.accepts(schema, schema, candidate.value) {
      expect found is none
      allowed += 1
    } else {
      expect found == refusal
      refused += 1
    }
  }

  expect allowed >= 50 and refused >= 50
}
