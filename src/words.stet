// Text that people write.
import text_search
import unicode

// A title, or the name of a person, a museum or a search.
pub type Name = Text
  where not unicode.trim(it).is_empty() and it.char_count() <= 500,
    "must have 1 to 500 characters, and not be blank"

// A source, such as a sale catalogue or a letter.
pub type Citation = Text
  where not unicode.trim(it).is_empty() and it.char_count() <= 2000,
    "must have 1 to 2000 characters, and not be blank"

// What a search compares, so that "cezanne" finds "Cézanne". Keys are saved, and after a change
// here or in `text_search.fold`, the next start works them out again (see outdated.stet).
pub fn fold(text: Str) -> Text {
  single_spaced(text_search.fold(unicode.fold_full(unicode.nfkc(text))))
}

// Makes each run of spaces, tabs and line breaks one space. A run at an end is kept as one too,
// since it counts in a filter.
fn single_spaced(text: Str) -> Text {
  var spaced = ""
  for char in text.chars {
    if not char.is_space() {
      spaced.push_char(char)
    } else if not spaced.ends_with(" ") {
      spaced.push(' ')
    }
  }

  spaced
}

// What's saved beside a name, for searches.
pub fn search_key(name: Str) -> Text { fold(unicode.trim(name)) }

expect search_key(" CÉZANNE ") == "cezanne" and search_key("Weiß") == "weiss"
expect search_key("van \u{ad} Gogh") == "van gogh" and fold("\t van  ") == " van "
