// Text that people write.
import unicode

// A title, or the name of a person, a museum or a search.
pub type Name = Text
  where not unicode.trim(it).is_empty() and it.char_count() <= 500,
    "must have 1 to 500 characters, and not be blank"

// A source, such as a sale catalogue or a letter.
pub type Citation = Text
  where not unicode.trim(it).is_empty() and it.char_count() <= 2000,
    "must have 1 to 2000 characters, and not be blank"

// What a search compares, so that "cezanne" finds "Cézanne". Artworks are saved with their keys, so
// a change here needs a migration.
pub fn search_key(text: Str) -> Text {
  var key = ""
  for c in unicode.fold_full(unicode.nfkd(unicode.trim(text))).chars {
    if unicode.category(c) is not :nonspacing_mark { key.push_char(c) }
  }

  key
}

expect search_key(" CÉZANNE ") == "cezanne" and search_key("Weiß") == "weiss"
