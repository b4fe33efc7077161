// The page's wording for things that the rules keep as numbers.

// Strokes are judged to the millisecond, so nothing is rounded away.
pub fn seconds(milliseconds: Int) -> Text { "{F64(milliseconds) / 1000.0} s" }

test seconds {
  5000 => "5 s"
  400  => "0.4 s"
  4999 => "4.999 s"
}
