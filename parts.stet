// The parts of a name.

import ./patterns { Marker }

// A pile of earlier markers counts as one marker. `tags` has all of the name's tags, as it spells
// them, and an extension includes its dot. `late_marker` is as much of the marker as follows the
// extension, as in "Report.pdf (1)". `inner_marker` is as much as follows a tag or interrupts the
// extension. A new name has neither.
pub data Parts {
  base: Text,
  marker: Marker = Marker {},
  tags: Text = "",
  extension: Text = "",
  late_marker: Text = "",
  inner_marker: InnerMarker = InnerMarker {},
}

// `ending` shows where it stands among the tags and the extension, which may be in several places.
// In "Film-poster copy.jpg", the text is " copy" and the ending is "-poster copy.jpg". Both are
// empty if there's no such marker.
pub data InnerMarker { text: Text = "", ending: Text = "" }

// Returns the name without its tags and its extension.
pub fn Parts.stem(self) -> Text { @front() + @late_markers() }

pub fn Parts.name(self) -> Text {
  claim if @late_marker.is_empty() and @inner_marker.text.is_empty() {
    result == @stem() + @ending()
  }

  if @inner_marker.text.is_empty() { return @front() + @ending() + @late_marker }
  @front() + @inner_marker.ending + @late_marker
}

pub fn Parts.is_copy(self) -> Bool { @marker != Marker {} or not @late_markers().is_empty() }

internal fn Parts.front(self) -> Text { @marker.before + @base + @marker.after }

// Returns what a copy keeps whole after its marker.
internal fn Parts.ending(self) -> Text { @tags + @extension }

internal fn Parts.late_markers(self) -> Text { @inner_marker.text + @late_marker }

// Returns the name as it would be with all of its marker before the tags and the extension.
internal fn Parts.usual_name(self) -> Text { @stem() + @ending() }

// The claims are written in these terms.

// It's `name` without a limit on its size, so a proof needn't show that it returns.
internal spec fn Parts.spelling(self) -> [u8] {
  ending = if @inner_marker.text.is_empty() {
    @tags.bytes + @extension.bytes
  } else {
    @inner_marker.ending.bytes
  }

  @marker.before.bytes + @base.bytes + @marker.after.bytes + ending + @late_marker.bytes
}

// Whether an inner marker's ending has just that marker, the tags and the extension.
internal spec fn is_accounted_for(marker: InnerMarker, tags: Str, extension: Str) -> Bool {
  if not marker.text.is_empty() {
    is_merge(marker.ending.bytes, tags.bytes + extension.bytes, marker.text.bytes)
  }
}

// Whether `whole` has the bytes of `a` and of `b`, each in their own order, and no others.
internal spec fn is_merge(whole: [u8], a: [u8], b: [u8]) -> Bool {
  first = whole.first() else return a.size == 0 and b.size == 0
  (a.first() == first and is_merge(whole[1..], a[1..], b))
    or (b.first() == first and is_merge(whole[1..], a, b[1..]))
}

internal proof fn merge_grows(start: [u8], whole: [u8], a: [u8], b: [u8]) {
  require is_merge(whole, a, b)
  decreases start.size

  claim is_merge(start + whole, start + a, b) and is_merge(start + whole, a, start + b)

  if start.size > 0 { merge_grows(start[1..], whole, a, b) }
}
