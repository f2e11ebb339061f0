// Finds copy markers at the two ends of a text. That's usually a stem, which is a name without its
// tags and its extension, but it may be any part of a name.

import unicode

import ./languages
import ./patterns { Pattern }
import ./templates { Kind, Template, Token, kind_of, letters_of, loosened, tokens_of }

// A number that's this large is more often a year or a serial number than a count, even with a word
// or in brackets.
const lowest_doubtful = 1000

pub type Recognizer {
  forms: List<Form>,

  // The forms that a text may have, by its last letter. With any other, it can only have those that
  // have no letter after the base.
  by_last_letter: List<(Char, List<Form>)>,
  open_ended: List<Form>,
}

// A template that's ready for matching. Each side is listed from the stem's edge inward.
type Form {
  before: List<Token>,
  after: List<Token>,
  kind: Kind,
  is_own: Bool,

  // Any spaces between the base and the marker go with the marker.
  takes_spaces: Bool = false,

  // The outermost letter of each side, if it has one.
  first_letter: Char?,
  last_letter: Char?,
} where before.size + after.size > 0

type Edge = front | back

// One way to read a text as a marker around `inner`, which starts at the byte `start`.
// `number` is 1 if the marker shows none. A marker that isn't certain may belong to the name.
// `is_own` says that it's in the pattern that new names are written in.
pub data Layer { inner: Str, start: Size, number: Int, kind: Kind, is_certain: Bool, is_own: Bool }

// The first pattern is the one that new names are written in. Where two markers overlap in a text,
// the one whose pattern is listed earlier is preferred.
pub fn Recognizer.new(patterns: [Pattern]) -> Recognizer {
  var forms = Set<Form>()
  for at, pattern in patterns {
    is_own = at == 0
    for template in pattern.templates() {
      takes_spaces = languages.joined_templates.has(template)
      forms.add(Form { ..form_of(template, is_own, as_written), takes_spaces })

      // Some file systems store "cópia" with its accent as a separate character.
      forms.add(Form { ..form_of(template, is_own, unicode.nfc), takes_spaces })
      forms.add(Form { ..form_of(template, is_own, unicode.nfd), takes_spaces })
    }
  }

  all = forms.keys()
  last_letters = Set.of(all.filter_map(form => form.last_letter)).keys()
  Recognizer {
    by_last_letter: last_letters.map(last => {
      (last, all.filter(form => may_match(form.last_letter, last)))
    }),
    open_ended: all.filter(form => form.last_letter is none),
    forms: all,
  }
}

// Returns every way to read `text` as having a marker. A marker is never the whole text.
pub fn Recognizer.layers(self, text: Str) -> List<Layer> {
  claim every layer in result { layer.is_inside(text) and layer.doubts_years() }

  layers = @exact_layers(text)

  // Stray spaces and dashes go with the marker before them, or "Plan copy " would get a second one.
  (trimmed, stray) = unicode.split_suffix_where(text, c => loosened(c) is ' ' | '-')
  if stray.is_empty() { return layers }
  layers + @exact_layers(trimmed).filter(layer => layer.end() < trimmed.size)
}

fn Recognizer.exact_layers(self, text: Str) -> List<Layer> {
  claim every layer in result { layer.is_inside(text) and layer.doubts_years() }

  var from_front = unicode.split_prefix_where(text, c => not unicode.is_letter(loosened(c))).1
  var from_back = unicode.split_suffix_where(text, c => not unicode.is_letter(loosened(c))).0
  first = from_front.next_char().map(loosened)
  last = from_back.next_back().map(loosened)

  // The letters nearest the two ends rule out nearly every form, at a fraction of the cost.
  layers = @forms_ending_in(last).filter_map(form => {
    if may_match(form.first_letter, first) { form.read(text) } else { none }
  })

  // A word is in doubt along with its number, or "Копия (2024) Plan" would still lose its "Копия".
  doubted = layers.filter(layer => layer.kind is :labeled and not layer.is_certain)
  if doubted.is_empty() { return layers }
  layers.map(layer => Layer {
    ..layer,
    is_certain: layer.is_certain and not doubted.any(wider => wider.covers(layer)),
  })
}

fn Recognizer.forms_ending_in(self, last: Char?) -> [Form] {
  for (letter, forms) in @by_last_letter {
    if letter == last { return forms }
  }

  @open_ended
}

fn may_match(expected: Char?, found: Char?) -> Bool { expected is none or expected == found }

pub fn Recognizer.writes_bare_numbers(self) -> Bool {
  @forms.any(form => form.is_own and form.kind is :bare)
}

// Whether `text` is certainly a copy, by a marker at either end. No base may be one.
pub fn Recognizer.has_certain_marker(self, text: Str) -> Bool {
  @layers(text).any(layer => layer.is_certain)
}

// Ask this before relying on a marker to show where a base ends. It's true of "Plan copy", but not
// of "Plan 2" or "Copy of Plan".
pub fn Recognizer.surely_ends_with_marker(self, text: Str) -> Bool {
  @layers(text).any(layer => layer.is_certain and layer.end() < text.size)
}

// Ask this where overlooking a marker would do harm, as it would to take one for an extension or to
// leave one at a cut. It's true of "Plan 2" and "Budget 2024" too.
pub fn Recognizer.may_end_with_marker(self, text: Str) -> Bool {
  @layers(text).any(layer => layer.end() < text.size)
}

// Removes markers for as long as there are any, and returns what's left and the byte at which it
// starts. `is_count` decides about the numbers that aren't certain to be markers.
pub fn Recognizer.peel(self, text: Str, is_count: fn(Layer) -> Bool) -> (Str, Size) {
  claim result.0.is_empty() == text.is_empty()
  claim result.1 + result.0.size <= text.size
    and result.0 == text[result.1..result.1 + result.0.size]
  claim every layer in @layers(result.0) { not layer.is_certain and not is_count(layer) }
  claim @peels_to(text, result.0, is_count)

  var rest = text, start = 0
  spec var steps: List<Text> = [text]
  loop {
    invariant steps.size + rest.size <= text.size + 1
    invariant @is_peeling(steps, text, rest, is_count)
    decreases rest.size

    layer = widest(@layers(rest), each => each.is_certain or is_count(each)) else break
    rest = layer.inner
    spec steps += [rest]
    start += layer.start
  }

  (rest, start)
}

// Whether `rest` is what's left of `text` after some markers come off, one at a time, each of which
// is certain or is a count.
pub spec fn Recognizer.peels_to(self, text: Str, rest: Str, is_count: fn(Layer) -> Bool) -> Bool {
  any steps: List<Text> { @is_peeling(steps, text, rest, is_count) }
}

pub spec fn Recognizer.is_peeling(
  self,
  steps: [Text],
  text: Str,
  rest: Str,
  is_count: fn(Layer) -> Bool,
) -> Bool {
  steps.size > 0
    and steps[0] == text
    and steps[steps.size - 1] == rest
    and every at in 1..steps.size {
      any layer in @layers(steps[at - 1]) {
        layer.inner == steps[at] and (layer.is_certain or is_count(layer))
      }
    }
}

// Returns `text` without the markers that are certain.
pub fn Recognizer.core(self, text: Str) -> Str { @peel(text, _ => false).0 }

// Returns the byte after which `text` has only markers that are certain.
pub fn Recognizer.core_end(self, text: Str) -> Size {
  claim result <= text.size and any rest: Text {
    @peels_to(text, rest, is_no_count) and text[..result].ends_with(rest)
  }

  (core, start) = @peel(text, is_no_count)
  start + core.size
}

fn is_no_count(_layer: Layer) -> Bool { false }

// Returns the first layer that's accepted, unless another covers it, as " - Copy" covers " Copy".
fn widest(layers: [Layer], accepts: fn(Layer) -> Bool) -> Layer? {
  claim if result is some(layer) {
    layers.has(layer) and accepts(layer)
  } else {
    not layers.any(accepts)
  }

  var best: Layer? = none
  for layer in layers {
    if accepts(layer) and (best.map(other => layer.covers(other)) else true) { best = layer }
  }

  best
}

pub fn Layer.end(self) -> Int { @start + @inner.size }

pub spec fn Layer.is_inside(self, text: Str) -> Bool {
  0 < @inner.size < text.size
    and @start + @inner.size <= text.size
    and @inner == text[@start..@start + @inner.size]
}

// No number from 1000 up is certain to be a marker, and nor is a bare one.
pub spec fn Layer.doubts_years(self) -> Bool {
  if @is_certain { @number < 1000 and @kind is not :bare }
}

fn Layer.covers(self, other: Layer) -> Bool { @start >= other.start and @end() <= other.end() }

fn Form.read(self, text: Str) -> Layer? {
  claim if result is some(layer) { layer.is_inside(text) and layer.doubts_years() }

  var inner = text, digits: Str = ""
  if not consume(edit inner, :front, @before, edit digits) { return none }
  start = text.size - inner.size
  if not consume(edit inner, :back, @after, edit digits) or inner.is_empty() { return none }
  if @takes_spaces {
    (trimmed, _) = unicode.split_suffix_where(inner, c => loosened(c) == ' ')
    if not trimmed.is_empty() { inner = trimmed }
  }

  // No pattern writes a leading zero, so "Agent 007" is a name.
  if @kind is not :labeled and digits.starts_with("0") { return none }
  number = if digits.is_empty() { 1 } else { try digits.to_int() }
  is_certain = @kind is not :bare and number < lowest_doubtful
  Layer { inner, start, number, kind: @kind, is_certain, is_own: @is_own }
}

// Removes `tokens` from one edge of `text`, or returns false if they aren't there.
fn consume(edit text: Str, edge: Edge, tokens: [Token], edit digits: Str) -> Bool {
  spec whole = old text

  claim text.size <= whole.size - if result { tokens.size } else { 0 }
  claim text == if edge is :front { whole[whole.size - text.size..] } else { whole[..text.size] }

  for token in tokens {
    invariant text
      == if edge is :front { whole[whole.size - text.size..] } else { whole[..text.size] }

    match token {
      :char(expected) => {
        found = match edge {
          :front => text.next_char()
          :back => text.next_back()
        }

        if found.map(loosened) != expected { return false }
      }
      :digits => {
        match edge {
          :front => (digits, text) = unicode.split_prefix_where(text, c => c.is_digit())
          :back => (text, digits) = unicode.split_suffix_where(text, c => c.is_digit())
        }

        if digits.is_empty() { return false }
      }
    }
  }

  true
}

fn as_written(text: Str) -> Text { text }

fn form_of(template: Template, is_own: Bool, normalize: fn(Str) -> Text) -> Form {
  before = tokens_of(template.before, normalize)
  after = tokens_of(template.after, normalize)
  Form {
    kind: kind_of(before + after),
    before,
    after: after.reversed(),
    is_own,
    first_letter: letters_of(before).first(),
    last_letter: letters_of(after).last(),
  }
}
