// The parts of a name.

import ./patterns { Marker }

// A pile of earlier markers counts as one marker. An extension includes its dot. `late_marker` is
// as much of the marker as follows the extension, as in "Report.pdf (1)". A new name has none.
pub data Parts {
  base: Text,
  marker: Marker = Marker {},
  extension: Text = "",
  late_marker: Text = "",
}

// Returns the name without its extension.
pub fn Parts.stem(self) -> Text { @front() + @late_marker }

pub fn Parts.name(self) -> Text {
  claim if @late_marker.is_empty() { result == @stem() + @extension }

  @front() + @extension + @late_marker
}

pub fn Parts.is_copy(self) -> Bool { @marker != Marker {} or not @late_marker.is_empty() }

internal fn Parts.front(self) -> Text { @marker.before + @base + @marker.after }

// Returns the name as it would be with all of its marker before the extension.
internal fn Parts.usual_name(self) -> Text { @stem() + @extension }
