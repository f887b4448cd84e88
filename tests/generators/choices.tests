// Random choices.

import random

pub fn one_of<T: Copy + Owned>(edit rng: random.Rng, choices: [T]) -> T {
  choices[rng.below(choices.size)]
}

pub fn some_of(edit rng: random.Rng, choices: [Text], count: Int) -> List<Text> {
  var chosen = copy choices
  rng.shuffle(edit chosen)
  chosen.truncate(count)
  chosen
}
