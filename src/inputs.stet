// Inputs that many routes share.
import unicode
import server/owned

// The name of anything that people enter, such as a company or a contract. An accented letter can
// be sent in several ways, and a Name has just one of them.
pub type Name = distinct Text
  where 1 <= Str(it).char_count() <= 100
    and unicode.trim(Str(it)) == Str(it)
    and not Str(it).contains("  ")
    and Str(it).chars.all(c => is_allowed(c))
    and unicode.nfc(Str(it)) == Str(it)

// The others would let two names differ in a way that nobody can see.
fn is_allowed(c: Char) -> Bool {
  if c.is_space() { return c == ' ' }
  unicode.category(c) != :control and not unicode.is_default_ignorable(c)
}

pub Name is Shown {
  fn text(self) -> Text { Text(self) }
}

pub Name is FromText {
  misfit = "must have 1 to 100 characters, with no space at either end, no two spaces in a row, "
    + "no other white space (such as a no-break space, tab or line break), no control character, "
    + "and no invisible character (such as a soft hyphen or zero-width space)"

  fn read(text: Str) -> Name? { Name.of(unicode.nfc(text)) }
}

// Names are the same if they differ only in case, or in how their accents are encoded. Keys are
// saved, so if a later Unicode folds more letters, add a migration that sets them to null.
pub fn Name.key(self) -> Text { unicode.name_key(Str(self)) }

// Saved names are plain text, since they may be older than a Name's rules.
pub fn Name.is_among(self, saved: [Text]) -> Bool {
  key = @key()
  saved.any(name => unicode.name_key(name) == key)
}

// A list's `after` and `limit`, from the query string.
pub type Paging = owned.Wanted<200>
