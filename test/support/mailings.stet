// Made-up statements at their real size. The same arguments always give the same bytes.
import random

// Words are drawn at random from 1,000, which depend on the text's number.
pub fn prose(text: Int, passage: Int, size: Size) -> Text {
  var rng = random.new(u64(text))
  words = List.filled_by(1_000, _ => {
    var word = ""
    for _ in 0..2 + rng.below(10) { word.push('a' + u8(rng.below(26))) }
    word
  })

  rng = random.new(u64(1_000 * (text + 1) + passage))
  var drawn = ""
  while drawn.size < size { drawn.add("{words[rng.below(words.size)]} ") }
  drawn.truncate(size)
  drawn
}

// Each row of transactions takes 55 bytes.
pub fn text_file(heading: Str, rows: Int, small_print: Str, person: Int) -> List<u8> {
  var rng = random.new(u64(person)), file = "Customer {person}\n{heading}\n"
  for _ in 0..rows {
    file.add("2027-01-{(1 + rng.below(28)).zero_pad(2)} Card payment, ref ")
    file.add("{rng.below(1_000_000_000).zero_pad(9)}, amount {(100 + rng.below(900))}.")
    file.add("{rng.below(100).zero_pad(2)} \n")
  }

  file.add(small_print)
  file.into_bytes()
}

fn noise(seed: Int, size: Size) -> List<u8> {
  var rng = random.new(u64(seed))
  List.filled_by(size, _ => u8(rng.below(256)))
}

const logo_layouts: List<List<u8>> =
  List.filled_by(20, i => concat([noise(0, 4_000), noise(i + 1, 16_000)]))

// The same 4,000 bytes, then 16,000 that belong to one of 20 layouts, and the customer's line.
pub fn logo_file(layout: Int, person: Int) -> List<u8> {
  concat([logo_layouts[layout], "Customer {person}\n"])
}
