// Made-up files for tests. The same arguments always give the same bytes.
import random

pub fn noise(seed: Int, size: Size) -> List<u8> {
  var rng = random.new(u64(seed))
  List.filled_by(size, _ => u8(rng.below(256)))
}

const words = [
  "interest", "is", "charged", "on", "the", "balance", "of", "your", "account", "and", "fees",
  "may", "apply", "to", "any", "overdraft",
]

// Small print repeats a few words over and over, which makes the right match hard to find.
fn small_print(seed: Int, size: Size) -> Text {
  var rng = random.new(u64(seed)), text = ""
  while text.size < size { text.add("{words[rng.below(words.size)]} ") }
  text
}

// Returns a statement of about 4.5 KB. All layouts share a third of their small print.
pub fn statement(layout: Int, person: Int) -> List<u8> {
  var rng = random.new(u64(person)), text = "FIRST EXAMPLE BANK\nStatement for customer {person}\n"
  text.add(small_print(0, 1_400))
  for _ in 0..3 + rng.below(4) {
    text.add("\n2027-01-{(1 + rng.below(28)).zero_pad(2)} Card payment, reference ")
    text.add("{rng.below(1_000_000_000)}, amount {rng.below(500)}.{rng.below(100).zero_pad(2)}")
  }

  text.add("\nLayout {layout}\n{small_print(layout + 1, 2_800)}\nThank you, customer {person}.\n")
  text.into_bytes()
}
