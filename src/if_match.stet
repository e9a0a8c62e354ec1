// Reads the If-Match header of a deletion or a move. `Request.check_preconditions` won't do for
// that, since it finds a tag even in a malformed list, finds none in a list of over 2 KB, and obeys
// other headers.

const blanks = ascii_set(" \t")
const separators = ascii_set(" \t,")

// Returns whether the header is `*`, or is a well-formed list that has this strong ETag.
pub fn accepts(header: [u8], etag: [u8]) -> Bool {
  claim if result { header == "*" or header.contains(etag) }

  if header == "*" { return true }

  var is_listed = false, at = header.skip(0, separators)
  while at < header.size {
    end = end_of_tag(header, at) else return false
    if header[at..end] == etag { is_listed = true }

    next = header.skip(end, blanks)
    if next < header.size and header[next] != ',' { return false }
    at = header.skip(next, separators)
  }

  is_listed
}

// Returns none unless a tag, which may be weak, begins at `start`. A tag may have commas in it.
fn end_of_tag(header: [u8], start: Size) -> Size? {
  quote = if header[start..].starts_with("W/") { start + 2 } else { start }
  if header.get(quote) != '"' { return none }

  end = quote + 1 + try header[quote + 1..].find_where(byte => byte is 0..=' ' | '"' | 0x7f)
  if header[end] == '"' { end + 1 } else { none }
}
