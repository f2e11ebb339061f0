// A way to take a name apart at the end of its stem, before anything is known about its base.

import ./markers { Recognizer }
import ./parts { InnerMarker, Parts, interleaved, joined }
import ./patterns { Marker }

// `front` has the base and the markers beside it. The rest is as in `Parts`.
pub data Division {
  front: Text,
  tags: Text = "",
  extension: Text = "",
  late_marker: Text = "",
  inner_markers: List<InnerMarker> = [],

  // A late or inner marker may turn out to be none, as in "Mr.Robot (2015)". The name is then
  // divided in another way.
  is_doubtful: Bool = false,

  // The tags only come off if a doubtful number in the stem does, as in "Film 2-poster.jpg" beside
  // "Film.mkv". The division is doubtful too.
  needs_count: Bool = false,

  // A marker follows one of the tags.
  has_marked_tag: Bool = false,
}

pub fn Division.name(self) -> Text {
  @front + interleaved(@ending(), @inner_markers) + @late_marker
}

pub fn Division.stem(self) -> Text { @front + @late_markers() }

pub fn Division.ending(self) -> Text { @tags + @extension }

pub fn Division.late_markers(self) -> Text { joined(@inner_markers) + @late_marker }

pub fn Division.parts(self, base: Str, marker: Marker) -> Parts {
  Parts {
    base,
    marker,
    tags: @tags,
    extension: @extension,
    late_marker: @late_marker,
    inner_markers: @inner_markers,
  }
}

// Each of these moves the end of the front, from the byte `at`, to another part of the name.

// Tags that follow a part of the extension are part of it too.
pub fn Division.with_extension_from(self, at: Size) -> Division {
  if at == @front.size { return self }
  Division { ..self, front: @front[..at], tags: "", extension: @front[at..] + @ending() }
}

pub fn Division.with_tag_from(self, at: Size) -> Division {
  Division { ..self, front: @front[..at], tags: @front[at..] + @tags }
}

pub fn Division.with_marker_from(self, at: Size) -> Division {
  if at == @front.size { return self }
  marker = InnerMarker { text: @front[at..], bytes_after: @ending().size }
  Division { ..self, front: @front[..at], inner_markers: [marker] + @inner_markers }
}

// Returns the front without its certain markers, of which a late one may be the other half. It's
// never more than the front, even in "Copy of-poster (1)".
pub fn Division.core(self, recognizer: Recognizer) -> Text {
  stem = @stem()
  (core, start) = recognizer.peel(stem, _ => false)
  if start + core.size == @front.size or stem.size == @front.size { return core }
  recognizer.core(@front)
}

pub fn Division.has_certain_late_markers(self, recognizer: Recognizer) -> Bool {
  unmarked = @front + @ending()
  recognizer.core_end(unmarked + @late_markers()) <= unmarked.size
}

// Returns each stem that the name may be split by, if it's divided in this way.
pub fn Division.possible_stems(self, recognizer: Recognizer) -> List<Text> {
  claim result.has(@stem())
  claim if @late_markers().is_empty() { result == [@stem()] }

  stem = @stem()
  if @is_doubtful or stem.size == @front.size { return [stem] }

  // "Копия (1)" can be read as a copy of "(1)", but "Копия.txt (1)" can't.
  if recognizer.core_end(stem) > @front.size { [stem, @front] } else { [stem] }
}
