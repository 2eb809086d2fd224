// Cuts what a sentence says of its subject into parts, at each comma that isn't inside a date.

import ./glossary { plain }
import ./times

// Returns a sentence's parts, without the "and" that may come before each.
pub fn split_parts(text: Str) -> List<Text> {
  claim result.size == split_at_commas(text).size
    and every at, written in split_at_commas(text) { result[at] == without_and(written) }

  split_at_commas(text).map(part => "{without_and(part)}")
}

// The comma in "June 14, 1912" is dropped instead. By itself, that year would be taken for the
// subject's, which is wrong for "after June 14, 1912".
pub fn split_at_commas(text: Str) -> List<Text> {
  // Each piece between two commas begins a part, unless it's a year or follows the rest of its
  // date.
  claim every piece in text.split_text(", ") {
    times.parse_year(piece) is not none or any part in result { is_piece_of(piece, part) }
  }

  var parts = List<Text>()
  for piece in text.split_text(", ") {
    if edit parts.last() is some(previous) and continues_date(previous, piece) {
      previous.add(" {piece}")
    } else {
      parts.push(piece)
    }
  }

  parts
}

spec fn is_piece_of(piece: Str, part: Str) -> Bool {
  piece.is_prefix_of(part) or any previous: Text {
    continues_date(previous, piece) and (previous + " " + piece).is_prefix_of(part)
  }
}

// Whether the comma between these is inside a date, as both are in "from June 14, 1912 to June 20,
// 1912".
fn continues_date(previous: Str, piece: Str) -> Bool {
  times.parse_year(piece) is not none
    or (times.begins_with_year(piece) and times.opens_range(plain(previous), plain(piece)))
}

pub fn without_and(piece: Str) -> Str {
  if piece.cut(' ') is (first, some(rest)) and first.equals_no_case_ascii("and") {
    rest
  } else {
    piece
  }
}
