import ./samples

// The plain version, which shares no code with `rebuild`.
fn apply_plainly(delta: Delta, base: [u8]) -> List<u8> {
  var file = List<u8>()
  for step in delta.steps {
    file.extend(step.fresh)
    for i in 0..step.size { file.push(base[step.from + i]) }
  }

  file
}

fn read_range(delta: Delta, base: [u8], from: Size, upto: Size) -> List<u8> {
  (start, end) = delta.base_range(from, upto)
  delta.rebuild(Excerpt { start, bytes: base[start..end] }, from, upto)
}

type Piece = copied(u8, u8) | typed(List<u8>)

test "any range of an edited file comes back" (pieces: List<Piece>, a: u16, b: u16) {
  base = samples.noise(1, 512)
  var file = List<u8>()
  for piece in pieces {
    match piece {
      :copied(from, size) => file.extend(base[from..Int(from) + size])
      :typed(text) => file.extend(text)
    }
  }

  delta = Base(base).diff(file)
  expect apply_plainly(delta, base) == file

  (x, y) = (Int(a) % (file.size + 1), Int(b) % (file.size + 1))
  expect read_range(delta, base, min(x, y), max(x, y)) == file[min(x, y)..max(x, y)]
}

test "any file comes back from any base" (base: List<u8>, file: List<u8>) {
  expect read_range(Base(base).diff(file), base, 0, file.size) == file
}

test "every range of a small file comes back" {
  base = "The quick brown fox jumps over the lazy dog, and then has a long rest."
  file = "A: and then has a long rest. B: quick brown fox jumps. C"
  delta = Base(base).diff(file)
  expect delta.steps.size == 3
  for upto in 0..=file.size {
    for from in 0..=upto {
      expect read_range(delta, base, from, upto) == file.bytes[from..upto]
    }
  }
}

test "a range needs only its own part of the base" {
  base = samples.noise(1, 10_000)
  delta = Base(base).diff(concat(["fresh", base]))
  expect delta.base_range(0, 5) == (0, 0)
  expect delta.base_range(5_005, 5_015) == (5_000, 5_010)
}

// A sample has up to six payments. Each has 35 bytes of its own, and takes a step of 7.
test "a statement's differences take little more than its personal details" {
  base = samples.statement(1, 0)
  for person in 1..50 {
    expect Base(base).diff(samples.statement(1, person)).stored_size() < 280
  }
}

test "the search finds the base again after a long insertion" {
  base = samples.noise(1, 4_000)
  for size in 20_000..20_004 {
    file = concat([samples.noise(2, size), base])
    expect Base(base).diff(file).stored_size() < size + 40
  }
}

test "a run of one byte takes few steps" {
  zeros = List.filled(100_000, u8(0))
  expect Base(zeros[..50_000]).diff(zeros).steps.size == 2
}
