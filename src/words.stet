// Text that people write.
import unicode

// A title, or the name of a person, a museum or a search.
pub type Name = Text
  where not unicode.trim(it).is_empty() and it.char_count() <= 500,
    "must have 1 to 500 characters, and not be blank"

// A source, such as a sale catalogue or a letter.
pub type Citation = Text
  where not unicode.trim(it).is_empty() and it.char_count() <= 2000,
    "must have 1 to 2000 characters, and not be blank"
