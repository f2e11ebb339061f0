// The parts of a name.

import ./patterns { Marker }

// A pile of earlier markers counts as one marker. `tags` has all of the name's tags, as it spells
// them, and an extension includes its dot. `late_marker` is as much of the marker as follows the
// extension, as in "Report.pdf (1)". `inner_markers` is as much as follows a tag or interrupts the
// extension, from left to right. A new name has neither.
pub data Parts {
  base: Text,
  marker: Marker = Marker {},
  tags: Text = "",
  extension: Text = "",
  late_marker: Text = "",
  inner_markers: List<InnerMarker> = [],
}

// `bytes_after` is how much of the tags and the extension follows it, such as 4 in "IMG.jpg
// (1).xmp".
pub data InnerMarker { text: Text, bytes_after: Size }

// Returns the name without its tags and its extension.
pub fn Parts.stem(self) -> Text { @front() + @late_markers() }

pub fn Parts.name(self) -> Text {
  claim if @late_marker.is_empty() and @inner_markers.is_empty() { result == @stem() + @ending() }

  @front() + interleaved(@ending(), @inner_markers) + @late_marker
}

pub fn Parts.is_copy(self) -> Bool { @marker != Marker {} or not @late_markers().is_empty() }

internal fn Parts.front(self) -> Text { @marker.before + @base + @marker.after }

// Returns what a copy keeps whole after its marker.
internal fn Parts.ending(self) -> Text { @tags + @extension }

internal fn Parts.late_markers(self) -> Text { joined(@inner_markers) + @late_marker }

// Returns the name as it would be with all of its marker before the tags and the extension.
internal fn Parts.usual_name(self) -> Text { @stem() + @ending() }

internal fn joined(markers: [InnerMarker]) -> Text {
  if markers.is_empty() { "" } else { markers.map(marker => marker.text).join("") }
}

// Returns `ending` with each of the markers in its place.
internal fn interleaved(ending: Str, markers: [InnerMarker]) -> Text {
  var text = "", rest = ending
  for marker in markers {
    after = rest.last_bytes(marker.bytes_after)
    text.add(rest[..rest.size - after.size] + marker.text)
    rest = after
  }

  text + rest
}
