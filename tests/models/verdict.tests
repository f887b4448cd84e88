// Compares the package's verdict on a generated world with those of two slow models.

import schemadoc { Document }
import ../generators/worlds { World }
import ../helpers/refused { endless_default, refusal_of }
import ./filler
import ./growth

// Expects the world to be refused just if the models find an endless generic or an endless default,
// and returns its document if they find neither.
pub fn cross_checked(world: World) -> Document? {
  World { declared, roots } = world
  endless = declared.map(each => each.name).filter(name => growth.is_endless(declared, name))
  if not endless.is_empty() {
    // With no roots, the call ends even if the package misses the growth.
    refusal = refusal_of(declared, []) else panic("{endless} should have been refused")
    expect refusal.reason == :endless_expansion and endless.has(refusal.place)
    return none
  }

  if filler.endless_places(declared, roots).min() is some(place) {
    expect refusal_of(declared, roots) == endless_default(place)
    return none
  }

  schemadoc.document(declared, roots)
}
