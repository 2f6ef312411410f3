// The names of lines, trials, sites, accounts and the recipients of samples.
import error
import unicode

// A stored name may have white space at an end, and still has to be read and sent back in a PATCH.
// So the type allows that, and a route checks each name that it's given.
pub type Name = Text where 1 <= it.char_count() <= 100

// "B-17 " would look just like "B-17".
pub fn check_new(name: Str) {
  error.check(unicode.trim(name) == name, "A name can't begin or end with white space.")
}

pub fn check_change(before: Str, after: Str) {
  if after != before { check_new(after) }
}
