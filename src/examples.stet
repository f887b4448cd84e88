// Checks that each example is a whole value of its type.

import json { Tree }
import ./catalog { Catalog }
import ./declarations { Body }
import ./refusals { Refusal }
import ./shapes { fits, shapes_of }
import ./types { Type }

// This goes by instances, since an example may suit Page<text> and not Page<integer>.
pub fn check(catalog: Catalog, bodies: Map<Type, Body>) fails Refusal {
  given = bodies.keys().filter(instance => example_of(catalog, instance) is not none)
  if given.is_empty() { return }

  shapes = shapes_of(bodies, :whole)
  wrong = given.filter(instance => {
    example_of(catalog, instance) is some(value) and not fits(shapes, value, instance)
  })

  if wrong.map(instance => "{instance}").min() is some(place) {
    fail Refusal { place, reason: :invalid_example }
  }
}

fn example_of(catalog: Catalog, instance: Type) -> read Tree? {
  catalog.declarations[instance.head()].example
}
