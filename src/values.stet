// The values that requests carry, with their ranges.

pub type Name = Text where not it.is_blank() and it.char_count() <= 100
