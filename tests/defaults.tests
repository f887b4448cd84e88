// Compares the check on defaults with what the published schema says of the same value.

import schemadoc { field, record }
import ./generators/candidates { candidate }
import ./helpers/refused { invalid_default }
import ./models/agreement { expect_agreement_with_validator }

test "a default is allowed exactly when the input schema of its type accepts it" {
  drawn = List.filled_by(300, seed => candidate(seed, is_whole: false, is_altered: seed % 4 > 0))
  expect_agreement_with_validator(
    drawn.filter_map(each => each),
    judged_by: declared => copy declared,
    holder_of: each => record("Holder", [field("held", each.type).defaulted(each.value)]),
    refusal: invalid_default("Holder.held"),
  )
}
