// The names of carriers, places, routings, terms, surcharges, items and fees, which match only if
// they're spelled alike.
import unicode

pub type NonBlank = Text where not it.is_blank(), "can't be blank"

// White space at an end would make two names differ, though they read the same.
pub type Name = NonBlank where unicode.trim(it) == it, "can't start or end with a space"

pub fn are_distinct(names: [Name]) -> Bool { Set.of(names).size == names.size }
