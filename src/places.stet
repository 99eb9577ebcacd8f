// Says when two spellings are the name of one town, or of one street.
import unicode

pub type PlaceName = Text
  where 1 <= it.char_count() <= 100 and not unicode.trim(it).is_empty(),
    "must have 1 to 100 characters, and not be blank"

// Case, the kind of apostrophe and the length of a run of spaces make no difference, but accents
// do. Keys are saved, so a change here needs a migration like `merge_spellings`.
pub fn key_of(name: Str) -> Text {
  unicode.name_key(name).replace("’", "'").split(' ').filter(word => not word.is_empty()).join(" ")
}
