// Patterns say how copies are named. They're declared by templates, such as "<base> copy <n>".

pub module

import unicode

import ./markers

const base_slot = "<base>"
const number_slot = "<n>"

// The text that marks a name as a copy, on each side of the base. Either side may be empty.
pub data Marker { before: Text = "", after: Text = "" }

// Programs differ on whether the original counts as number 1.
pub type FirstNumber = Int where 1 <= it <= 2

pub type Pattern { numbered: Template, first: Template?, pub readonly first_number: FirstNumber }

internal type Piece = literal(Text) | number
internal data Template { before: List<Piece>, after: List<Piece> }

pub data BadTemplate { template: Text, fault: Fault }

pub table Fault    | advice: Str {
  needs_one_base   | "needs exactly one <base>"
  needs_one_number | "needs exactly one <n>"
  number_in_first  | "is for the first copy, so it can't have <n>, or a number that passes for it"
  no_marker        | "adds nothing to the base"
  number_runs_into | "needs something other than a digit between <n> and what's beside it"
  ambiguous_number | "only adds a bare number next to the base, so that could be the name's own"
}

BadTemplate is Shown {
  fn text(self) -> Text { "the template \"{@template}\" {@fault.advice}" }
}

// Declares a pattern that numbers every copy, as "<base> (<n>)" does.
pub fn Pattern.numbered(template: Str, first_number: FirstNumber = 2) -> Pattern fails BadTemplate {
  Pattern { numbered: parse_numbered(template), first: none, first_number }
}

// Declares a pattern whose first copy has no number, as in "<base> copy" and then
// "<base> copy <n>". The numbers that are written start at 2. If `first` is just `numbered` with a
// 1 or a 2 filled in, it's the same as `Pattern.numbered` from that number.
pub fn Pattern.new(first: Str, numbered: Str) -> Pattern fails BadTemplate {
  if first.contains(number_slot) {
    fail BadTemplate { template: first, fault: :number_in_first }
  }

  for_first = parse(first)
  for_others = parse_numbered(numbered)
  match digits_filled_in(first, numbered) {
    some("1") => return Pattern.numbered(numbered, 1)
    some("2") => return Pattern.numbered(numbered, 2)

    // A later copy could get the same marker, or a bare number would pass for a label.
    none if not is_only_a_number(first) => {}
    else => fail BadTemplate { template: first, fault: :number_in_first }
  }

  // "Copy of Week 5" could be the first copy of "Week 5", or the fifth of "Week".
  if markers.only_adds_bare_number(for_first, for_others) {
    fail BadTemplate { template: numbered, fault: :ambiguous_number }
  }

  Pattern { first: for_first, numbered: for_others, first_number: 1 }
}

// Returns the digits that `first` has where `numbered` has <n>, if they differ in nothing else.
fn digits_filled_in(first: Str, numbered: Str) -> Str? {
  from first

  (left, right) = numbered.cut_text(number_slot)
  digits = try (try first.strip_prefix(left)).strip_suffix(try right)
  if not digits.is_empty() and digits.bytes.all(c => c.is_digit()) { digits } else { none }
}

fn is_only_a_number(template: Str) -> Bool {
  marker = template.replace(base_slot, "").char_list()
  marker.any(c => c.is_digit()) and not marker.any(unicode.is_letter)
}

// Returns the marker of the copy with this number.
pub fn Pattern.marker(self, number: Int) -> Marker {
  if number == 1 and @first is some(first) { first.marker(1) } else { @numbered.marker(number) }
}

internal fn Pattern.writes_one(self) -> Bool { @first_number == 1 and @first is none }

internal fn Pattern.templates(self) -> List<Template> {
  if @first is some(first) { [first, @numbered] } else { [@numbered] }
}

fn Template.marker(self, number: Int) -> Marker {
  Marker { before: fill(@before, number), after: fill(@after, number) }
}

fn fill(pieces: [Piece], number: Int) -> Text {
  var text = ""
  for piece in pieces {
    match piece {
      :literal(literal) => text.add(literal)
      :number => text.add_int(number)
    }
  }

  text
}

fn parse_numbered(template: Str) -> Template {
  [left, right] = template.split_text(number_slot)
    else fail BadTemplate { template, fault: :needs_one_number }

  // Under "<base><n>", a copy of "Budget 2024" would be "Budget 20242", and nobody could say
  // afterward where the name's own number ended.
  runs_left = left.ends_with(base_slot) or left.bytes.last() is some('0'..='9')
  runs_right = right.starts_with(base_slot) or right.get(0) is some('0'..='9')
  if runs_left or runs_right { fail BadTemplate { template, fault: :number_runs_into } }
  parse(template)
}

fn parse(template: Str) -> Template {
  [before, after] = template.split_text(base_slot)
    else fail BadTemplate { template, fault: :needs_one_base }

  if template == base_slot { fail BadTemplate { template, fault: :no_marker } }
  Template { before: pieces_of(before), after: pieces_of(after) }
}

fn pieces_of(side: Str) -> List<Piece> {
  var pieces = List<Piece>()
  for at, literal in side.split_text(number_slot) {
    if at > 0 { pieces.push(:number) }
    if not literal.is_empty() { pieces.push(:literal(literal)) }
  }

  pieces
}
