// A way to take a name apart at the end of its stem, before anything is known about its base.

import ./markers { Recognizer }
import ./parts { InnerMarker, Parts, is_accounted_for, is_merge, merge_grows }
import ./patterns { Marker }

// `front` has the base and the markers beside it. The four that follow it are as in `Parts`.
pub data Division {
  front: Text,
  tags: Text = "",
  extension: Text = "",
  late_marker: Text = "",
  inner_marker: InnerMarker = InnerMarker {},
  needs: Needs = :nothing,

  // A marker follows one of the tags.
  has_marked_tag: Bool = false,
}

// What has to come off the stem for a division to hold. Stems are found before runs are, so it
// isn't yet known which doubtful numbers are markers. If it stays on, the name is divided in
// another way. Each case asks for more than those before it.
pub type Needs =
  | nothing

  // The late or inner markers. That of "Mr.Robot (2015)" may turn out to be none.
  | late_markers

  // A doubtful number too. Beside "Film.mkv", "Film 2-poster.jpg" has a tag only if its 2 counts.
  | a_number

  // Enough numbers to leave a base of at most this many bytes. Beside "IMG.jpg", both have to come
  // off "2-3-IMG.jpg.xmp".
  | numbers_down_to(Size)

pub fn Division.is_doubtful(self) -> Bool { @needs is not :nothing }

pub fn Division.needs_a_number(self) -> Bool { @needs is :a_number | :numbers_down_to(_) }

pub fn Division.needing_late_markers(take self) -> Division {
  if @is_doubtful() { self } else { Division { ..self, needs: :late_markers } }
}

pub fn Division.needing_a_number(take self) -> Division {
  if @needs_a_number() { self } else { Division { ..self, needs: :a_number } }
}

// Whether the numbers that it needs have come off, if its stem is split down to this base.
pub fn Division.allows_base(self, base: Str, recognizer: Recognizer) -> Bool {
  match @needs {
    :nothing | :late_markers => true

    // The core has lost only certain markers, so a shorter base has lost a doubtful number too.
    :a_number => base.size < @core(recognizer).size
    :numbers_down_to(most) => base.size <= most
  }
}

pub fn Division.stem(self) -> Text { @front + @late_markers() }

pub fn Division.ending(self) -> Text { @tags + @extension }

pub fn Division.late_markers(self) -> Text { @inner_marker.text + @late_marker }

pub fn Division.parts(self, base: Str, marker: Marker) -> Parts {
  Parts {
    base,
    marker,
    tags: @tags,
    extension: @extension,
    late_marker: @late_marker,
    inner_marker: @inner_marker,
  }
}

// Each of these moves the end of the front, from the byte `at`, to another part of the name.

// Tags that follow a part of the extension are part of it too.
pub fn Division.with_extension_from(self, at: Size) -> Division {
  claim result.front == @front[..at] and result.needs == @needs
  claim every name: Text {
    if @spells(name) and at > 0 { result.spells(name) }
  }

  if at == @front.size { return self }
  moved = @front[at..]
  Division {
    ..self,
    front: @front[..at],
    tags: "",
    extension: moved + @ending(),
    inner_marker: @inner_marker_after(moved),
  }
}

pub fn Division.with_tag_from(self, at: Size) -> Division {
  claim every name: Text {
    if @spells(name) and at > 0 { result.spells(name) }
  }

  moved = @front[at..]
  Division {
    ..self,
    front: @front[..at],
    tags: moved + @tags,
    inner_marker: @inner_marker_after(moved),
  }
}

pub fn Division.with_marker_from(self, at: Size) -> Division {
  claim result.front == @front[..at]
  claim every name: Text {
    if @spells(name) and at > 0 { result.spells(name) }
  }

  if at == @front.size { return self }
  moved = @front[at..]
  inner = if @inner_marker.text.is_empty() {
    InnerMarker { ending: @ending() }
  } else {
    @inner_marker
  }

  proof merge_grows(@tags.bytes + @extension.bytes, [], [], [])
  Division {
    ..self,
    front: @front[..at],
    inner_marker: InnerMarker { text: moved + inner.text, ending: moved + inner.ending },
  }
}

fn Division.inner_marker_after(self, moved: Str) -> InnerMarker {
  claim result.text == @inner_marker.text
  claim result.text.is_empty() or result.ending.bytes == moved.bytes + @inner_marker.ending.bytes

  claim if not result.text.is_empty() and is_accounted_for(@inner_marker, @tags, @extension) {
    is_merge(result.ending.bytes, moved.bytes + (@tags.bytes + @extension.bytes), result.text.bytes)
  }

  inner = @inner_marker
  if inner.text.is_empty() { return inner }
  prove if is_accounted_for(@inner_marker, @tags, @extension) {
    is_merge(
      moved.bytes + inner.ending.bytes,
      moved.bytes + (@tags.bytes + @extension.bytes),
      inner.text.bytes,
    )
  } by {
    merge_grows(moved.bytes, inner.ending.bytes, @tags.bytes + @extension.bytes, inner.text.bytes)
  }

  InnerMarker { text: inner.text, ending: moved + inner.ending }
}

// Returns the front without its certain markers, of which a late one may be the other half. It's
// never more than the front, even in "Copy of-poster (1)".
pub fn Division.core(self, recognizer: Recognizer) -> Text {
  stem = @stem()
  (core, start) = recognizer.peel(stem, _ => false)
  if start + core.size == @front.size or stem.size == @front.size { return core }
  recognizer.core(@front)
}

pub fn Division.has_certain_late_markers(self, recognizer: Recognizer) -> Bool {
  unmarked = @front + @ending()
  recognizer.core_end(unmarked + @late_markers()) <= unmarked.size
}

// Returns each stem that the name may be split by, if it's divided in this way.
pub fn Division.possible_stems(self, recognizer: Recognizer) -> List<Text> {
  claim result.has(@stem())
  claim if @late_markers().is_empty() { result == [@stem()] }

  stem = @stem()
  if @is_doubtful() or stem.size == @front.size { return [stem] }

  // "Копия (1)" can be read as a copy of "(1)", but "Копия.txt (1)" can't.
  if recognizer.core_end(stem) > @front.size { [stem, @front] } else { [stem] }
}

// Whether this is a division of `name`, which leaves something for a base.
pub spec fn Division.spells(self, name: Str) -> Bool {
  opaque
  ending = if @inner_marker.text.is_empty() {
    @tags.bytes + @extension.bytes
  } else {
    @inner_marker.ending.bytes
  }

  name.bytes == @front.bytes + ending + @late_marker.bytes
    and @front.is_empty() == name.is_empty()
    and is_accounted_for(@inner_marker, @tags, @extension)
}
