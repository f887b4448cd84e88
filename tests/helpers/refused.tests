// Catches a refusal, and builds the ones that tests most often expect.

import schemadoc { Declaration, Refusal, Root }

pub fn refusal_of(declared: [Declaration], roots: [Root]) -> Refusal? {
  _ = schemadoc.document(declared, roots) catch refusal { return refusal }
  none
}

pub fn invalid_default(place: Str) -> Refusal { Refusal { place, reason: :invalid_default } }
pub fn endless_default(place: Str) -> Refusal { Refusal { place, reason: :endless_default } }
pub fn invalid_example(place: Str) -> Refusal { Refusal { place, reason: :invalid_example } }
pub fn leaking_example(place: Str) -> Refusal { Refusal { place, reason: :leaking_example } }
