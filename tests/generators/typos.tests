// Makes up texts that are nearly in a format.

import random
import ./choices { one_of }

// Replaces, adds or drops one character. Most new ones are digits, which keep the text's outline.
pub fn mistype(edit text: List<Char>, edit rng: random.Rng) {
  typed =
    one_of(edit rng, (if rng.below(3) > 0 { "0123456789" } else { "-+:.TtZz fFg\n٣é" }).char_list())
  at = rng.below(text.size)
  match rng.below(8) {
    0 => text.insert(at + rng.below(2), typed)
    1 => _ = text.remove(at)
    else => text[at] = typed
  }
}
