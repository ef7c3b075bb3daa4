// The kinds of text that staff write, and how a mistake in a description is reported.
import error

// What a place, a part or a material is called in requests. Labels are compared exactly, so they
// have only one spelling.
pub type Label = Text where is_label(it), "must be 1 to 40 lower-case letters, digits, _ or -"

pub type Labels = List<Label> where it.size <= 32, "must have at most 32 labels"

// Words that a resident reads.
pub type Wording = Text where not it.is_blank() and it.size <= 500, "must be 1 to 500 bytes"

fn is_label(text: Str) -> Bool {
  1 <= text.size <= 40 and text.bytes.all(byte => byte is 'a'..='z' | '0'..='9' | '_' | '-')
}

// Fails with a 400 that names the field, unless `is_right`.
pub fn check_field(is_right: Bool, field: Str, take problem: error.Sentence) {
  if not is_right { fail error.with_field(error.bad_request(problem), field) }
}

// Fails if the entries of the list called `field` don't each have an id of their own.
pub fn check_distinct(ids: [Label], field: Str) {
  for at, id in ids {
    check_field(not ids[..at].has(id), "{field}[{at}].id", "is used twice")
  }
}

expect is_label("bay-2") and is_label("wire_cutters")
expect not is_label("") and not is_label("Battery") and not is_label("a".repeat(41))
