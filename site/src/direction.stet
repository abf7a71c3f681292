// The way that a greeting runs. The browser's own dir="auto" won't do, since it also goes by flags,
// and by some digits and punctuation.
import unicode

// These are named as in HTML and SVG.
pub type Direction = ltr | rtl

// This emoji, an i in a square, is a letter to Unicode.
const information_sign = '\u{2139}'

pub fn direction_of(greeting: Str) -> Direction {
  for character in greeting.chars {
    if unicode.is_letter(character) and character != information_sign { return way_of(character) }
  }

  :ltr
}

// Unicode keeps these blocks for the alphabets that run right to left.
table way_of(letter: Char) -> Direction {
  '\u{590}'..='\u{8ff}'     => :rtl
  '\u{fb1d}'..='\u{fdff}'   => :rtl
  '\u{fe70}'..='\u{feff}'   => :rtl
  '\u{10800}'..='\u{10fff}' => :rtl
  '\u{1e800}'..='\u{1efff}' => :rtl
  else                      => :ltr
}
