// Describes a file as its differences from a base, and rebuilds any range of it from those.
import bytes { Bytes }

// Adds the `fresh` bytes, and then copies `size` bytes of the base, starting at `from`.
pub data Step { fresh: List<u8>, from: Size, size: Size }

pub data Delta is Bytes { steps: List<Step> }

// Returns the number of bytes that it takes to save this.
pub fn Delta.stored_size(self) -> Size { bytes.encode(self).size }

// No copy this long comes by chance, even among texts that have the same few words.
const min_passage = 64

fn Delta.passage_bytes(self) -> Int {
  @steps.sum(step => if step.size >= min_passage { step.size } else { 0 })
}

// Of two bases that suit a file equally, one is a little better by chance. To be clearly better, it
// has to save a tenth, or have passages that the other lacks for one in 200 of the file's bytes.
pub fn Delta.clearly_beats(self, other: Delta, file_size: Size) -> Bool {
  (size, other_size) = (@stored_size(), other.stored_size())
  size < other_size
    and ((other_size - size) * 10 >= other_size
      or (@passage_bytes() - other.passage_bytes()) * 200 >= file_size)
}

pub spec fn Delta.takes(self, size: Int) -> Bool {
  @stored_size() returns _ and @stored_size() == size
}

// What the steps mean, which is the file that they make of a base.
pub spec fn expanded(steps: [Step], base: [u8]) -> [u8] {
  last = steps.last() else return []
  copied = base[min(last.from, base.size)..min(last.from + last.size, base.size)]
  expanded(steps[..steps.size - 1], base) + last.fresh + copied
}

pub spec fn stay_inside(steps: [Step], base: [u8]) -> Bool {
  every step in steps { step.from + step.size <= base.size }
}

pub spec fn Delta.describes(self, file: [u8], base: [u8]) -> Bool {
  stay_inside(@steps, base) and expanded(@steps, base) == file
}

// How many bytes of the file these steps make.
spec fn size_made(steps: [Step]) -> Int { steps.sum(step => step.fresh.size + step.size) }

// Whether each of the file's bytes in `from..upto` that's copied comes from the base's
// `start..end`.
spec fn copy_within(steps: [Step], from: Int, upto: Int, start: Int, end: Int) -> Bool {
  every done, step in steps {
    at = size_made(steps[..done]) + step.fresh.size
    (first, last) = (max(at, from), min(at + step.size, upto) - 1)
    if first <= last {
      start <= step.from + first - at and step.from + last - at < end
    }
  }
}

// Some of a base's bytes, which begin at its offset `start`.
pub data Excerpt { start: Size, bytes: [u8] }

pub spec fn Excerpt.is_part_of(self, base: [u8]) -> Bool {
  @start + @bytes.size <= base.size and @bytes == base[@start..@start + @bytes.size]
}

// Returns the file's bytes from `from` up to but not including `upto`. The excerpt has to cover
// what `base_range` gives for them.
pub fn Delta.rebuild(self, excerpt: Excerpt, from: Size, upto: Size) -> List<u8> {
  require from <= upto
  proved require copy_within(@steps, from, upto, excerpt.start, excerpt.start + excerpt.bytes.size)
  claim every file: List<u8>, base: List<u8> {
    if @describes(file, base) and excerpt.is_part_of(base) and upto <= file.size {
      result == file[from..upto]
    }
  }

  var part = List<u8>(), at = 0
  part.reserve(upto - from)
  for done, step in @steps {
    invariant at == size_made(@steps[..done])
    invariant every base: List<u8> {
      if stay_inside(@steps, base) and excerpt.is_part_of(base) {
        at == expanded(@steps[..done], base).size
          and part == expanded(@steps[..done], base)[min(from, at)..min(upto, at)]
      }
    }

    (fresh_low, fresh_high) = overlap(at, step.fresh.size, from, upto)
    part.extend(step.fresh[fresh_low..fresh_high])
    at += step.fresh.size

    (low, high) = overlap(at, step.size, from, upto)
    offset = step.from - excerpt.start

    // What `base_range` gives is enough, so this is never outside the excerpt.
    prove if low < high { 0 <= offset + low and offset + high <= excerpt.bytes.size }
    if low < high { part.extend(excerpt.bytes[offset + low..offset + high]) }
    at += step.size
  }

  part
}

// Returns the smallest range of the base that has all that this range of the file copies.
pub fn Delta.base_range(self, from: Size, upto: Size) -> (Size, Size) {
  require from <= upto
  claim result.0 <= result.1 and copy_within(@steps, from, upto, result.0, result.1)
  claim every base: List<u8> {
    if stay_inside(@steps, base) { result.1 <= base.size }
  }

  var needed: (Size, Size)? = none, at = 0
  for done, step in @steps {
    invariant at == size_made(@steps[..done])
    invariant copy_within(@steps[..done], from, upto, needed?.0 else 0, needed?.1 else 0)

    at += step.fresh.size
    (low, high) = overlap(at, step.size, from, upto)
    at += step.size
    if low == high { continue }

    (first, last) = needed else (step.from + low, step.from + high)
    needed = (min(first, step.from + low), max(last, step.from + high))
  }

  needed else (0, 0)
}

// Of a piece that has `size` bytes and begins at the file's offset `at`, returns the part that's in
// the range, as offsets into the piece.
fn overlap(at: Int, size: Size, from: Size, upto: Size) -> (Size, Size) {
  ((from - at).clamp(0, size), (upto - at).clamp(0, size))
}

// A step takes up to about 8 bytes, so a shorter copy would save next to nothing.
const min_copy = 12

// A base is indexed at every fourth offset, by its next 8 bytes and by its next 32. The short key
// finds the text between two fields, and the long one tells repeated phrases apart.
const stride = 4
const short_key = 8
const long_key = 32

// A base that's ready to be compared with any number of files. The tables only hold guesses.
pub type Base { pub readonly bytes: [u8], by_short: List<u32>, by_long: List<u32> }

pub fn Base.new(base: [u8]) -> Base {
  claim result.bytes == base

  // The spare slots keep a small base's few keys from colliding.
  slots = base.size / stride + 4_096
  var by_short = List.filled(slots, u32(0)), by_long = List.filled(slots, u32(0))

  // Going backward lets the first of several repeats win, which is the longest in a run.
  for index in reverse 0..base.size / stride {
    at = index * stride
    if at + short_key <= base.size { by_short[slot(short_hash(base, at), slots)] = u32(at) }
    if at + long_key <= base.size { by_long[slot(long_hash(base, at), slots)] = u32(at) }
  }

  Base { bytes: base, by_short, by_long }
}

// Returns the differences that turn this base into `file`.
pub fn Base.diff(self, file: [u8]) -> Delta {
  claim result.describes(file, @bytes)

  var steps = List<Step>(), done = 0, at = 0, shift = 0
  while at + short_key <= file.size {
    invariant 0 <= done <= at and done <= file.size and expanded(steps, @bytes) == file[..done]

    found = grow(@bytes, file, done, at, @guess(file, at, at + shift))
    if found.size < min_copy {
      at += search_step(at - done)
      continue
    }

    steps.push(Step { fresh: copy file[done..found.at], from: found.from, size: found.size })
    shift = found.from - found.at
    done = found.at + found.size
    at = done
  }

  if done < file.size {
    steps.push(Step { fresh: copy file[done..], from: 0, size: 0 })
  }

  Delta { steps }
}

// The search speeds up in a long stretch that has no match. Its steps are odd, so that it still
// meets the offsets that are indexed.
fn search_step(unmatched: Int) -> Int { min(1 + unmatched / 512 * 2, 31) }

// Returns the offset in the base that best matches the file at `at`. `in_line` is where it would
// be if only a field of fixed width had changed since the last copy.
fn Base.guess(self, file: [u8], at: Size, in_line: Int) -> Size {
  by_short = Int(@by_short[slot(short_hash(file, at), @by_short.size)])
  by_long = if at + long_key <= file.size {
    Int(@by_long[slot(long_hash(file, at), @by_long.size)])
  } else {
    by_short
  }

  var best = 0, longest = 0
  for from in [in_line, by_long, by_short] {
    if from > @bytes.size or (from == best and longest > 0) { continue }
    size = common_start(@bytes[from..], file[at..])
    if size > longest { (best, longest) = (from, size) }
  }

  best
}

// The file's `size` bytes at `at` are the same as the base's at `from`.
data Match { at: Size, from: Size, size: Size }

// Returns the longest match that lines `at` up with `from`, and doesn't begin before `done`.
fn grow(base: [u8], file: [u8], done: Size, at: Size, from: Size) -> Match {
  require done <= at
  claim done <= result.at and result.at + result.size <= file.size
  claim result.from + result.size <= base.size
  claim file[result.at..result.at + result.size] == base[result.from..result.from + result.size]

  ahead = common_start(base[from..], file[at..])
  if ahead < short_key { return Match { at, from, size: 0 } }

  behind = common_end(base[..from], file[done..at])
  Match { at: at - behind, from: from - behind, size: behind + ahead }
}

fn common_start(a: [u8], b: [u8]) -> Size {
  claim result <= a.size and result <= b.size and a[..result] == b[..result]

  limit = min(a.size, b.size)
  var size = 0
  while size + 16 <= limit and a[size..size + 16] == b[size..size + 16] { size += 16 }
  while size < limit and a[size] == b[size] { size += 1 }
  size
}

fn common_end(a: [u8], b: [u8]) -> Size {
  claim result <= a.size and result <= b.size and a[a.size - result..] == b[b.size - result..]

  var size = 0
  while size < min(a.size, b.size) and a[a.size - 1 - size] == b[b.size - 1 - size] { size += 1 }
  size
}

const mixer: u64 = 0x9e37_79b9_7f4a_7c15

fn word(file: [u8], at: Int) -> u64 { file.le64(at) else panic("a key is inside its file") }

fn short_hash(file: [u8], at: Size) -> u64 { word(file, at) *% mixer }

fn long_hash(file: [u8], at: Size) -> u64 {
  var hash: u64 = 0
  for offset in 0..long_key by 8 {
    hash = (hash.rotate_left(23) ^ word(file, at + offset)) *% mixer
  }

  hash
}

// Scales the hash's top bits, which are its best, to a table's size.
fn slot(hash: u64, slots: Size) -> Size { Size(((hash >> 32) * u64(slots)) >> 32) }
