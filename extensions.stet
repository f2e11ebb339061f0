// Decides where a name's stem ends and its extension begins.

import ./divisions { Division }
import ./markers { Recognizer }
import ./reader { Reader }
import ./rules { Rules }

// A companion adds only a few words, as "Film.en.forced.srt" and "Code.tar.gz.sha256.asc" do. In a
// name that has more, the dots stand for spaces.
pub const most_inner_words = 3

const word_bytes = ascii_set_where(c => c.is_letter() or c.is_digit() or c is '-' | '_' | '+')

// The two divisions that all the others are made from. Both are needed because what looks like an
// extension may hold a tag, as in "example.com_files", or be none, as in "Mr.Robot (2015)".
pub data Outline {
  whole: Division,

  // The same with its last extension off, if it has one.
  trimmed: Division,
}

pub fn Outline.new(name: Str, reader: Reader) -> Outline {
  claim result.spells(name) and not result.whole.is_doubtful()

  Outline { whole: Division { front: name }, trimmed: with_extension_off(name, reader) }
}

// Returns the ways to divide the name if no tag comes off.
pub fn Outline.untagged(self) -> List<Division> {
  if @trimmed.is_doubtful() { [@trimmed, @whole] } else { [@trimmed] }
}

pub spec fn Outline.spells(self, name: Str) -> Bool {
  @whole.spells(name) and @trimmed.spells(name)
}

// Takes the last extension off `name`, along with any markers after it, going by that name alone.
pub fn with_extension_off(name: Str, reader: Reader) -> Division {
  claim result.spells(name) and result.front.is_empty() == name.is_empty()

  rules = reader.rules
  recognizer = reader.recognizer
  front = without_extension(name, rules, recognizer)
  if rules.has_extensions
      and front.size == name.size
      and name.has('.')
      and recognizer.may_end_with_marker(name) {
    (start, end, certain_end) = inside_markers(name, recognizer)
    dot = start + without_extension(name[start..end], rules, recognizer).size
    if dot < end < name.size {
      return Division {
        front: name[..dot],
        extension: name[dot..end],
        late_marker: name[end..],
        needs: if end < certain_end { :late_markers } else { :nothing },
      }
    }
  }

  Division { front, extension: name[front.size..] }
}

// Returns where `text` starts and ends without its markers, other than bare numbers, and then where
// it ends without just the certain ones.
pub fn inside_markers(text: Str, recognizer: Recognizer) -> (Size, Size, Size) {
  claim result.0 <= result.1 <= result.2 <= text.size and (result.0 < result.1 or text.is_empty())

  (core, core_start) = recognizer.peel(text, _ => false)
  (inner, inner_start) = recognizer.peel(core, layer => layer.kind is not :bare)
  start = core_start + inner_start
  (start, start + inner.size, core_start + core.size)
}

pub fn has_extension(text: Str, rules: Rules, recognizer: Recognizer) -> Bool {
  text.has('.') and without_extension(text, rules, recognizer).size < text.size
}

// Returns `name` without the extension that it ends in.
fn without_extension(name: Str, rules: Rules, recognizer: Recognizer) -> Str {
  from name
  claim result.is_empty() == name.is_empty() and name.starts_with(result)

  // A marker can look like an extension, as under the pattern "<base>.bak".
  if not rules.has_extensions or recognizer.may_end_with_marker(name) { return name }

  special = rules.special_extensions.filter_map(extension => without_suffix(name, extension))
  last_word = without_last_word(name) else name
  start = base_start(name, recognizer)
  (special + [last_word]).filter(stem => stem.size > start).min_by(stem => stem.size) else name
}

// Returns what `stem` would be if its last dotted words belonged to the extension, longest first.
pub fn shorter_stems(stem: Str, recognizer: Recognizer) -> List<Str> {
  from stem
  claim every shorter in result { not shorter.is_empty() and stem.starts_with(shorter) }

  without_words(stem, base_start(stem, recognizer))
}

// Returns the stems that a name with this one would take on, if another name had them.
pub fn stems_in_reach(stem: Str, rules: Rules) -> List<Str> {
  from stem

  var stems: List<Str> = if rules.has_extensions { without_words(stem, 0) } else { [] }
  stems.truncate(most_inner_words)
  stems
}

fn without_words(stem: Str, start: Size) -> List<Str> {
  from stem
  claim every shorter in result { not shorter.is_empty() and stem.starts_with(shorter) }

  var stems = List<Str>(), rest = stem
  loop {
    invariant stem.starts_with(rest)
    decreases rest.size

    rest = without_last_word(rest) else break

    // After a space, a dot begins a word of the base, as in "Notes on .env.txt".
    if rest.ends_with(" ") or rest.size <= start { break }
    stems.push(rest)
  }

  stems
}

// The dot in ".gitignore" begins the base, and so does the one in "Copy of .gitignore".
pub fn base_start(name: Str, recognizer: Recognizer) -> Size { recognizer.peel(name, _ => true).1 }

fn without_suffix(name: Str, suffix: Str) -> Str? {
  from name

  ending = name.last_bytes(suffix.size)
  if ending.equals_no_case_ascii(suffix) { name[..name.size - ending.size] } else { none }
}

// Removes a last dot and what follows it, if that could be an extension. "mp3" and "7z" could be,
// but not the ends of "v1.2", "v1.2-beta" or "Mr. Smith".
fn without_last_word(name: Str) -> Str? {
  (stem, rest) = name.cut_last('.')
  word = (try rest).bytes
  (first_part, _) = word.cut('-')
  is_word = word.all(c => word_bytes.has(c)) and first_part.any(c => c.is_letter())
  if is_word { stem } else { none }
}
