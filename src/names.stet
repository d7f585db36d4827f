// What people call a station, a product, a class or each other, in any script.
pub type Name = Text
  where 1 <= it.char_count() <= 100 and not it.is_blank(),
    "must have 1 to 100 characters, and not only spaces"
