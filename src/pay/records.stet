// What riders and volunteers enter.

// It has one spelling, since offers and orders are matched by it.
pub type District = Text
  where 1 <= it.size <= 60 and it.bytes.all(byte => byte is 'a'..='z' | '0'..='9' | '-'),
    "must be 1 to 60 lower-case letters, digits and hyphens, such as tanah-abang"
