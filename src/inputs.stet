// Inputs that many routes share.
import unicode
import server/owned

// The name of anything that people enter, such as a company or a contract.
pub type Name = Text
  where 1 <= it.char_count() <= 100 and unicode.trim(it) == it,
    "must have 1 to 100 characters, with no space at either end"

// A list's `after` and `limit`, from the query string.
pub type Paging = owned.Wanted<200>
