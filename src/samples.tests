// Made-up files for tests. The same arguments always give the same bytes.
import random

pub fn noise(seed: Int, size: Size) -> List<u8> {
  var rng = random.new(u64(seed))
  List.filled_by(size, _ => u8(rng.below(256)))
}
