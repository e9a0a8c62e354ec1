// A family's base is stored whole, in pages, so that a range can be read without the rest.
import ./books
import ./state { State }

// Saved bases depend on this, so it can't change.
const page_size = 32_768

// Comparing a file with a base reads all of that, and rebuilding the file may too. So a base has to
// be in proportion to each file that uses it.
pub fn may_serve(base_size: Size, file_size: Size) -> Bool {
  base_size <= 2 * file_size + page_size
}

// Whether the family's pages are those of this base.
pub spec fn holds(state: State, family: Str, base: [u8]) -> Bool {
  every number in 0..base.size.ceil_div(page_size) { has_page(state, family, base, number) }
}

// The same, unless the family has gone.
pub spec fn is_base(state: State, family: Str, base: [u8]) -> Bool {
  state.families.row(family) is none or holds(state, family, base)
}

spec fn has_page(state: State, family: Str, base: [u8], number: Int) -> Bool {
  start = number * page_size
  0 <= start < base.size
    and state.pages.row((family, number)) is some(page)
    and page == base[start..min(start + page_size, base.size)]
}

// Whether the family's pages are just those that a base of this size takes.
pub spec fn is_paged(state: State, family: Str, size: Int) -> Bool {
  every number: Int {
    start = number * page_size
    state.pages.row((family, number))?.size
      == if 0 <= start < size { some(min(page_size, size - start)) } else { none }
  }
}

pub fn save(edit state: State, family: Str, file: [u8]) {
  claim holds(state, family, file)
  claim if is_paged(old state, family, 0) { is_paged(state, family, file.size) }
  claim every other: Text, number: Int {
    other == family or state.pages.row((other, number)) == (old state).pages.row((other, number))
  }

  for number in 0..file.size.ceil_div(page_size) {
    start = number * page_size
    state.pages.insert((family, number), copy file[start..min(start + page_size, file.size)])
  }
}

pub fn remove(edit state: State, family: Str) {
  claim is_paged(state, family, 0)
  claim every other: Text, number: Int {
    other == family or state.pages.row((other, number)) == (old state).pages.row((other, number))
  }

  _ = state.pages.remove_range(:under(family))
}

// Returns the base's bytes from `from` up to but not including `upto`.
pub fn read(state: State, family: Str, from: Size, upto: Size) -> List<u8> {
  require from <= upto
  claim result.size == upto - from
  claim if from == 0 and is_paged(state, family, upto) { holds(state, family, result) }
  claim every base: List<u8> {
    if holds(state, family, base) and upto <= base.size { result == base[from..upto] }
  }

  var part = List<u8>()
  part.reserve(upto - from)
  for number in from / page_size..upto.ceil_div(page_size) {
    invariant part.size == (number * page_size).clamp(from, upto) - from
    invariant if from == 0 and is_paged(state, family, upto) { holds(state, family, part) }
    invariant every base: List<u8> {
      if holds(state, family, base) and upto <= base.size {
        part == base[from..(number * page_size).clamp(from, upto)]
      }
    }

    page = state.pages.get((family, number)) else panic("a base has all of its pages")
    start = number * page_size
    part.extend(page[max(from - start, 0)..min(upto - start, page_size)])
  }

  part
}

pub fn read_whole(state: State, family: Str) -> List<u8> {
  claim if books.are_right(state) { holds(state, family, result) }

  read(state, family, 0, state.family(family).base_size)
}
