// Tags tie a file to a stem that's shorter than its own, as "-poster" does in "Film-poster.jpg".

pub module

import unicode

const number_slot = "<n>"

pub type Tag { forms: List<Form> }

// A tag that's ready for matching. `before` and `after` are the folded characters on each side of
// its digits, from right to left. Any digits that it has just before <n> are in `first_digits`.
type Form { before: List<Char>, first_digits: Text?, after: List<Char> }

pub data BadTag { template: Text, fault: Fault }

pub table Fault  | advice: Str {
  two_numbers    | "can't have more than one <n>"
  no_letter      | "needs a letter outside <n>"
  runs_into_stem | "can't begin with a letter, a digit or <n>"
}

BadTag is Shown {
  fn text(self) -> Text { "the tag \"{@template}\" {@fault.advice}" }
}

// Declares a tag. One "<n>" in it stands for any ASCII digits, as in ".part<n>".
pub fn Tag.new(template: Str) -> Tag fails BadTag {
  if template.count(number_slot) > 1 { fail BadTag { template, fault: :two_numbers } }

  // "_<n>" would take the year from "Budget_2024".
  if not template.replace(number_slot, "").char_list().any(unicode.is_letter) {
    fail BadTag { template, fault: :no_letter }
  }

  // "poster" would be found in "Imposter", and "<n>x" would run into a copy's number.
  first = template.char_list()[0]
  if unicode.is_letter(first) or unicode.is_digit(first) or template.starts_with(number_slot) {
    fail BadTag { template, fault: :runs_into_stem }
  }

  (before, after) = template.cut_text(number_slot)
  befores = spellings(before)
  forms = if after is some(rest) {
    befores.flat_map(start => spellings(rest).map(end => numbered_form(start, end)))
  } else {
    befores.map(whole => Form { before: backward(whole), first_digits: none, after: [] })
  }

  Tag { forms }
}

const common_templates: List<Text> = [
  "-poster",
  "-fanart",
  "-trailer",
  "_files",
  "@<n>x",
  ".part<n>",
  ".7z.<n>",
  ".zip.<n>",
]

// The tags of films' artwork, saved web pages, icons and archives' volumes.
pub const common: List<Tag> =
  common_templates.map(template => Tag(template) catch e { panic("{e}") })

// Returns each byte at which one of the tags starts, if it ends `text`. The longest comes first.
internal fn starts_in(text: Str, tags: [Tag]) -> List<Size> {
  var starts = List<Size>()
  for tag in tags {
    for form in tag.forms {
      if form.removed_from(text) is some(rest) { starts.push(rest.size) }
    }
  }

  starts.sorted()
}

internal fn ends_with_one(text: Str, tags: [Tag]) -> Bool { not starts_in(text, tags).is_empty() }

fn Form.removed_from(self, text: Str) -> Str? {
  from text

  rest = try without_end(text, @after)
  first_digits = @first_digits else return without_end(rest, @before)
  (start, digits) = unicode.split_suffix_where(rest, c => c.is_digit())
  if digits.size == first_digits.size or not digits.starts_with(first_digits) { return none }
  without_end(start, @before)
}

fn without_end(text: Str, end: [Char]) -> Str? {
  from text

  var rest = text
  for expected in end {
    if unicode.fold_char(try rest.next_back()) != expected { return none }
  }

  rest
}

// An accent may be stored as a separate character, and "ß" is "SS" in capitals.
fn spellings(text: Str) -> List<Text> {
  cases: List<Text> = [text, unicode.fold_full(text)]
  Set.of(cases.flat_map(case => [case, unicode.nfc(case), unicode.nfd(case)])).keys()
}

fn numbered_form(before: Str, after: Str) -> Form {
  (start, first_digits) = unicode.split_suffix_where(before, c => c.is_digit())
  Form { before: backward(start), first_digits, after: backward(after) }
}

fn backward(text: Str) -> List<Char> { text.char_list().map(unicode.fold_char).reversed() }
