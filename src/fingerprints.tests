import ./samples

// The plain version hashes each run afresh, and sorts them all.
fn plain(file: [u8]) -> List<u64> {
  var hashes = List<u64>()
  for start in 0..file.size - 31 {
    var hash: u64 = 0
    for byte in file[start..start + 32] { hash = hash *% 4 +% byte_hashes[byte] }
    hashes.push_unique(hash)
  }

  hashes.sorted()
}

fn in_common(a: [u8], b: [u8]) -> Int { Set.of(of(a)).intersection(Set.of(of(b))).size }

test "fingerprints are the smallest hashes of any run" (start: List<u8>, noise: u8, run: u8) {
  file = concat([start, samples.noise(1, noise), List.filled(run, u8(7)), start])
  expect of(file) == plain(file).first_items(32)
}

test "a fine sketch is about 1,024 of the smallest hashes, or all that a short file has" {
  file = samples.noise(1, each(0, 31, 32, 1_024, 1_500, 6_000))
  (sketch, all) = (fine(file), plain(file))
  expect sketch == all.first_items(sketch.size)
  expect if file.size <= 1_024 { sketch == all } else { 900 < sketch.size < 1_150 }
}

test "similar files share most of their fingerprints, and unrelated ones share none" {
  base = samples.statement(1, 0)
  for person in 1..20 {
    expect in_common(base, samples.statement(1, person)) >= 24
    expect 1 <= in_common(base, samples.statement(2, person)) <= 16
    expect in_common(base, samples.noise(person, 4_000)) == 0
  }
}

test "the hash is the one that saved fingerprints were made with" {
  expect of("The quick brown fox jumps over it") == [5378386984995528913, 11278284152880041573]
}
