// The parts of a name.

import ./patterns { Marker }

// A pile of earlier markers counts as one marker. An extension includes its dot.
pub data Parts { base: Text, marker: Marker = Marker {}, extension: Text = "" }

pub fn Parts.stem(self) -> Text { @marker.before + @base + @marker.after }

pub fn Parts.name(self) -> Text {
  claim result == @marker.before + @base + @marker.after + @extension

  @stem() + @extension
}

pub fn Parts.is_copy(self) -> Bool { @marker != Marker {} }

internal fn Parts.ends_with_base(self) -> Bool {
  @marker.after.is_empty() and @extension.is_empty()
}
