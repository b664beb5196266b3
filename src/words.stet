// Text that people write.
import text_search
import unicode

// A title, or the name of a person, a museum or a search.
pub type Name = Text
  where not unicode.trim(it).is_empty() and it.char_count() <= 500,
    "must have 1 to 500 characters, and not be blank"

// A source, such as a sale catalogue or a letter.
pub type Citation = Text
  where not unicode.trim(it).is_empty() and it.char_count() <= 2000,
    "must have 1 to 2000 characters, and not be blank"

// What a search compares, so that "cezanne" finds "Cézanne". Keys are saved, and after a change
// here or in `text_search.fold`, the next start works them out again (see outdated.stet).
pub fn fold(text: Str) -> Text { text_search.fold(unicode.fold_full(unicode.nfkc(text))) }

// What's saved beside a name, for searches.
pub fn search_key(name: Str) -> Text { fold(unicode.trim(name)) }

expect search_key(" CÉZANNE ") == "cezanne" and search_key("Weiß") == "weiss"
