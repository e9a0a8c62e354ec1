// The statements in old_data/, which scripts/save_old_data.stet uploaded for src/old_data.tests.
// They can't change, since that folder is never saved again.
import random

pub const count = 80

fn letters(seed: u64, size: Size) -> List<u8> {
  var rng = random.new(seed)
  List.filled_by(size, _ => 'a' + u8(rng.below(26)))
}

// The first two are a family whose base takes two pages. The rest are a family of small files,
// whose layout changes at the third. Those from `count` on weren't uploaded.
pub fn file(number: Int) -> List<u8> {
  long = letters(0, 40_000)
  terms = letters(if number < 4 { 2 } else { 3 }, 200)
  match number {
    0 => long
    1 => concat([long[30_000..], "moved", long[..30_000]])
    else => concat(["Number {number}\n", letters(1, 300), terms])
  }
}
