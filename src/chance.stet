// Random choices that a seed repeats.
import random { Rng }

// A page's prose is drawn again whenever it's read, so a change here would reword stored hunts.
pub fn pick<T: Copy>(edit rng: Rng, items: [T]) -> T { items[rng.below(items.size)] }
