// The types of fields that several requests have.

pub type Name = Text where 1 <= it.char_count() <= 200 and not it.is_blank()
