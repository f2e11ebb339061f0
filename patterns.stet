// Patterns say how copies are named. They're declared by templates, such as "<base> copy <n>".

pub module

import unicode

import ./templates { Piece, Template, Token, kind_of, tokens_of }

const base_slot = "<base>"
const number_slot = "<n>"

// The text that marks a name as a copy, on each side of the base. Either side may be empty.
pub data Marker { before: Text = "", after: Text = "" }

// Programs differ on whether the original counts as number 1.
pub type FirstNumber = Int where 1 <= it <= 2

pub type Pattern { numbered: Template, first: Template?, pub readonly first_number: FirstNumber }

pub data BadTemplate { template: Text, fault: Fault }

pub table Fault    | advice: Str {
  needs_one_base   | "needs exactly one <base>"
  needs_one_number | "needs exactly one <n>"
  number_in_first  | "is for the first copy, so it can't have <n>, or a number that passes for it"
  no_marker        | "adds nothing to the base"
  number_runs_into | "needs something other than a digit between <n> and what's beside it"
  ambiguous_number | "only adds a bare number next to the base, so that could be the name's own"
}

BadTemplate is Shown {
  fn text(self) -> Text { "the template \"{@template}\" {@fault.advice}" }
}

// Declares a pattern that numbers every copy, as "<base> (<n>)" does.
pub fn Pattern.numbered(template: Str, first_number: FirstNumber = 2) -> Pattern fails BadTemplate {
  Pattern { numbered: parse_numbered(template), first: none, first_number }
}

// Declares a pattern whose first copy has no number, as in "<base> copy" and then
// "<base> copy <n>". The numbers that are written start at 2. If `first` is just `numbered` with a
// 1 or a 2 filled in, it's the same as `Pattern.numbered` from that number.
pub fn Pattern.new(first: Str, numbered: Str) -> Pattern fails BadTemplate {
  if first.contains(number_slot) {
    fail BadTemplate { template: first, fault: :number_in_first }
  }

  for_first = parse(first)
  for_others = parse_numbered(numbered)
  match digits_filled_in(first, numbered) {
    some("1") => return Pattern.numbered(numbered, 1)
    some("2") => return Pattern.numbered(numbered, 2)

    // A later copy could get the same marker, or a bare number would pass for a label.
    none if not is_only_a_number(first) => {}
    else => fail BadTemplate { template: first, fault: :number_in_first }
  }

  // "Copy of Week 5" could be the first copy of "Week 5", or the fifth of "Week".
  if only_adds_bare_number(for_first, for_others) {
    fail BadTemplate { template: numbered, fault: :ambiguous_number }
  }

  Pattern { first: for_first, numbered: for_others, first_number: 1 }
}

// Returns the digits that `first` has where `numbered` has <n>, if they differ in nothing else.
fn digits_filled_in(first: Str, numbered: Str) -> Str? {
  from first

  (left, right) = numbered.cut_text(number_slot)
  digits = try (try first.strip_prefix(left)).strip_suffix(try right)
  if not digits.is_empty() and digits.bytes.all(c => c.is_digit()) { digits } else { none }
}

fn is_only_a_number(template: Str) -> Bool {
  marker = template.replace(base_slot, "").char_list()
  marker.any(c => c.is_digit()) and not marker.any(unicode.is_letter)
}

// Whether `numbered` is `first` with a bare number and its separator next to the base. They're
// compared as they're matched, so another case or kind of dash makes no difference.
fn only_adds_bare_number(first: Template, numbered: Template) -> Bool {
  (before, after) = sides_of(first)
  (numbered_before, numbered_after) = sides_of(numbered)
  (numbered_before == before and adds_bare_number(after, numbered_after))
    or (numbered_after == after and adds_bare_number(before, numbered_before))
}

// Returns each side from its outer edge toward the base.
fn sides_of(template: Template) -> (List<Token>, List<Token>) {
  (tokens_of(template.before, unicode.nfd), tokens_of(template.after, unicode.nfd).reversed())
}

fn adds_bare_number(short: [Token], long: [Token]) -> Bool {
  long.first_items(short.size) == short and kind_of(long[short.size..]) is :bare
}

// Returns the marker of the copy with this number.
pub fn Pattern.marker(self, number: Int) -> Marker {
  if number == 1 and @first is some(first) {
    marker_of(first, 1)
  } else {
    marker_of(@numbered, number)
  }
}

internal fn Pattern.writes_one(self) -> Bool { @first_number == 1 and @first is none }

internal fn Pattern.templates(self) -> List<Template> {
  if @first is some(first) { [first, @numbered] } else { [@numbered] }
}

fn marker_of(template: Template, number: Int) -> Marker {
  Marker { before: fill(template.before, number), after: fill(template.after, number) }
}

fn fill(pieces: [Piece], number: Int) -> Text {
  var text = ""
  for piece in pieces {
    match piece {
      :literal(literal) => text.add(literal)
      :number => text.add_int(number)
    }
  }

  text
}

fn parse_numbered(template: Str) -> Template {
  [left, right] = template.split_text(number_slot)
    else fail BadTemplate { template, fault: :needs_one_number }

  // Under "<base><n>", a copy of "Budget 2024" would be "Budget 20242", and nobody could say
  // afterward where the name's own number ended.
  runs_left = left.ends_with(base_slot) or left.bytes.last() is some('0'..='9')
  runs_right = right.starts_with(base_slot) or right.get(0) is some('0'..='9')
  if runs_left or runs_right { fail BadTemplate { template, fault: :number_runs_into } }
  parse(template)
}

fn parse(template: Str) -> Template {
  [before, after] = template.split_text(base_slot)
    else fail BadTemplate { template, fault: :needs_one_base }

  if template == base_slot { fail BadTemplate { template, fault: :no_marker } }
  Template { before: pieces_of(before), after: pieces_of(after) }
}

fn pieces_of(side: Str) -> List<Piece> {
  var pieces = List<Piece>()
  for at, literal in side.split_text(number_slot) {
    if at > 0 { pieces.push(:number) }
    if not literal.is_empty() { pieces.push(:literal(literal)) }
  }

  pieces
}
