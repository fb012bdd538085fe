// Makes up the keys of the plain tables that are timed.
import random

// Neighboring gaps differ by up to a thousand times.
pub fn made_up_keys(size: Size, edit rng: random.Rng) -> List<F64> {
  var key = 0.0
  List.filled_by(size, _ => {
    key += 1000.0.pow(rng.float())
    key
  })
}
