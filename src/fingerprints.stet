// Samples a file's content, so that similar files can be found without being compared.
//
// Every run of 32 bytes has a hash, and a file's fingerprints are the smallest of those. Whether a
// run is picked doesn't depend on its offset, so files that share most of their text share most of
// their fingerprints. Saved fingerprints depend on the hash, so it can't change.
import random

const sketch_count = 32
const window = 32

const byte_hashes: List<u64> = random_words(256)

fn random_words(count: Size) -> List<u64> {
  var rng = random.new(1)
  List.filled_by(count, _ => (u64(rng.below(1 << 32)) << 32) | u64(rng.below(1 << 32)))
}

// Returns the file's sketch, in ascending order. A file of under 32 bytes has no fingerprints.
pub fn of(file: [u8]) -> List<u64> { smallest_hashes(file, sketch_count, u64.max_value()) }

// A fine sketch samples about this many runs, so that about ten come from any 1% of its file.
const fine_count = 1_024

// Returns the file's fine sketch, which is like the other but longer. Knowing where it will end
// makes it quicker to gather. Only a contrived file has twice its share of hashes below that.
pub fn fine(file: [u8]) -> List<u64> {
  limit = u64.max_value() / u64(max(file.size, fine_count)) * fine_count
  smallest_hashes(file, 2 * fine_count, limit)
}

fn smallest_hashes(file: [u8], max_count: Size, limit: u64) -> List<u64> {
  var smallest = List<u64>(), cutoff = limit, hash: u64 = 0
  for at, byte in file {
    // After 32 shifts of 2 bits, nothing is left of a byte.
    hash = (hash <<% 2) +% byte_hashes[byte]
    if hash > cutoff or at + 1 < window { continue }

    place = smallest.partition_point(other => other < hash)
    if smallest.get(place) == hash { continue }
    smallest.insert(place, hash)
    smallest.truncate(max_count)
    if smallest.size == max_count { cutoff = smallest[max_count - 1] }
  }

  smallest
}
