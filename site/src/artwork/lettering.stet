// How much room lettering takes, so that a panel can be made wide enough for it.

// These three have the same widths.
pub const typeface = "Helvetica, Arial, 'Liberation Sans', sans-serif"

// The widths of their bold letters, in thousandths of the type size. Any other gets a whole em.
table advance(letter: Char) -> Int {
  ' ' or 'i' or 'j' or 'l' or 'I' or '.' or ',' or '\'' or '’' or '/' => 278
  'f' or 't' or '-' or '(' or ')' or '·' => 333
  'r'                                    => 389
  'a' or 'c' or 'e' or 'k' or 's' or 'v' or 'x' or 'y' or 'z' or '0'..='9' => 556
  'm' or 'æ'                             => 889
  'w'                                    => 778
  'a'..='z' or 'à'..='ÿ' or 'F' or 'J' or 'L' or 'T' or 'Z' => 611
  'M'                                    => 833
  'W' or 'Æ'                             => 1000
  'A'..='Z' or 'À'..='Ý'                 => 778
  else                                   => 1000
}

// The width of some words, in the same unit as their type size. It errs on the wide side.
pub fn width_of(words: Str, size: Int) -> Int {
  var thousandths = 0
  for letter in words.chars { thousandths += advance(letter) }
  (thousandths * size).ceil_div(1000)
}

expect width_of("Timid", 1000) == 611 + 278 + 889 + 278 + 611
expect width_of("", 48) == 0
