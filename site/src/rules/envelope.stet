// A link begins by saying how long its game is, so that a cut can't pass for a shorter game. That
// makes "11-1.2.ffbf" into "n11-11-1.2.ffbf". Older links have no envelope, and never begin with n.

pub fn seal(contents: Str) -> Text { "n{contents.size}-{contents}" }

// Returns none if the envelope isn't whole. A link that has none is taken as it is.
pub fn open(link: Str) -> Str? {
  claim if not link.starts_with("n") { result == some(link) }

  sealed = link.strip_prefix("n") else return link
  (size, some(contents)) = sealed.cut('-') else return none
  if size != "{contents.size}" { return none }
  contents
}

pub proof fn what_is_sealed_opens(contents: Str) {
  claim if seal(contents) returns link { open(link) == some(contents) }
}

pub proof fn a_cut_envelope_never_opens(contents: Str, cut: Str) {
  claim if seal(contents) returns link and link.starts_with(cut) and 0 < cut.size < link.size {
    open(cut) is none
  }

  // A cut either loses the dash, or leaves the whole length before too few contents.
  spec length = signed_decimal(contents.size)
  spec header_size = length.size + 2
  if seal(contents) returns link and link.starts_with(cut) and header_size <= cut.size < link.size {
    prove cut.bytes[1..] == length + "-" + contents.bytes[..cut.size - header_size]
  }
}
