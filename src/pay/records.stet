// What riders and volunteers enter.

// It has one spelling, since offers and orders are matched by it.
pub type District = Text
  where 1 <= it.size <= 60 and it.bytes.all(byte => byte is 'a'..='z' | '0'..='9' | '-'),
    "must be 1 to 60 lower-case letters, digits and hyphens, such as tanah-abang"

pub type Rupiah = Int where 0 <= it <= 1_000_000_000

// A name that people give to something, such as an offer.
pub type Label = Text
  where 1 <= it.char_count() <= 100 and it == it.trim(),
    "must be 1 to 100 characters, with no space at either end"
