// Names copies of things, such as files, layers and documents, under declared patterns.

pub module

import ./keeping
import ./left_out
import ./markers { Recognizer }
import ./naming
import ./parts
import ./planning
import ./rounds { rounds_of }
import ./rules as settings
import ./siblings { Siblings, is_well_split }
import ./stems { Stems }
import ./taken { Taken }

pub type Rules = settings.Rules
pub type Limit = settings.Limit
pub type Comparison = settings.Comparison
pub type Parts = parts.Parts
pub type InnerMarker = parts.InnerMarker
pub type CannotName = naming.CannotName
pub type Reason = naming.Reason
pub type Duplicate = planning.Duplicate

// Returns a name for a copy of `source`. `in_use` has the names in the place where the copy will
// go. Unless `rules.keeps_free_names` is on, the source's own name counts as one of them, whether
// or not it's listed.
pub fn name_copy(source: Str, in_use: [Text], rules: Rules) -> Text fails CannotName {
  claim terminates

  // It's a batch of one, so all that `plan_copies` claims is true of it.
  claim if plan_copies([source], in_use, rules) returns plan {
    succeeds and result == plan[0].target.name()
  }

  claim if plan_copies([source], in_use, rules) fails refusal { fails refusal }
  claim if succeeds { rules.limit.allows(result) }
  claim if succeeds and rules.comparison.equates(result, source) {
    rules.keeps_free_names and result == source
  }

  claim if succeeds {
    every name in in_use { not rules.comparison.equates(result, name) }
  }

  name_copies([source], in_use, rules)[0]
}

// Returns a name for a copy of each source, in the same order. Sources that differ only in their
// tags and extensions get names that do too. To make several copies of a source, list it several
// times.
pub fn name_copies(sources: [Text], in_use: [Text], rules: Rules) -> List<Text> fails CannotName {
  claim terminates

  // The names are the plan's, so all that `plan_copies` claims is true of them.
  claim if plan_copies(sources, in_use, rules) returns plan {
    succeeds and every at, duplicate in plan { result[at] == duplicate.target.name() }
  }

  claim if plan_copies(sources, in_use, rules) fails refusal { fails refusal }
  claim if succeeds { result.size == sources.size }
  claim if succeeds {
    every at in 0..result.size { rules.limit.allows(result[at]) }
  }

  // No name is in use, or is given twice.
  claim if succeeds {
    every at, name in result {
      (every other in in_use { not rules.comparison.equates(name, other) })
        and every before in 0..at { not rules.comparison.equates(name, result[before]) }
    }
  }

  // A source's name only goes to that source, if it's kept, and then character for character.
  claim if succeeds {
    every at, name in result {
      (rules.keeps_free_names and name == sources[at])
        or every other in sources { not rules.comparison.equates(name, other) }
    }
  }

  plan_copies(sources, in_use, rules).map(duplicate => duplicate.target.name())
}

// Chooses the same names as `name_copies`, and returns the parts of each old and new name.
pub fn plan_copies(sources: [Text], in_use: [Text], rules: Rules) -> List<Duplicate>
    fails CannotName {
  claim if succeeds {
    result.size == sources.size
      and every at, duplicate in result { duplicate.source.name() == sources[at] }
  }

  // Each source is split with all the names as evidence. Its base keeps any number that belongs to
  // it, and loses any that counts copies.
  claim if succeeds {
    names = in_use + sources
    stems = Stems(names, rules)
    every duplicate in result { is_well_split(duplicate.source, stems.of_all(names), stems) }
  }

  // A kept name has its source's parts. There's none with the setting off, or where every source's
  // name is in use.
  claim if succeeds {
    every at, duplicate in result {
      if duplicate.is_kept() {
        rules.keeps_free_names
          and every name in in_use { not rules.comparison.equates(name, sources[at]) }
      }
    }
  }

  // Only the first source with a name keeps it, and only if no name in use has its stem.
  claim if succeeds {
    every at, duplicate in result {
      every before in 0..at {
        not (duplicate.is_kept() and rules.comparison.equates(sources[before], sources[at]))
      }
    }
  }

  claim if succeeds and Siblings(in_use + sources, rules).split_all(in_use) returns residents {
    every duplicate in result {
      every other in residents {
        not (duplicate.is_kept()
          and rules.comparison.equates(other.stem(), duplicate.target.stem()))
      }
    }
  }

  // With the setting on, if every source may keep its name, they all do.
  claim if succeeds and rules.keeps_free_names {
    siblings = Siblings(in_use + sources, rules)
    keeping.who_may_keep(siblings.split_all(sources), in_use, siblings, rules).has(false)
      or every duplicate in result { duplicate.is_kept() }
  }

  // Each name fits. One that isn't kept is a base with one whole marker of the pattern, and then
  // its source's tags and extension. The marker's number isn't below the pattern's first.
  claim if succeeds {
    every duplicate in result {
      rules.limit.allows(duplicate.target.name())
        and (duplicate.is_kept() or naming.follows_rules(duplicate.source, duplicate.target, rules))
    }
  }

  // No name is in use, or is given twice. Only a kept one is a source's.
  claim if succeeds {
    every at, duplicate in result {
      name = duplicate.target.name()
      (every other in in_use { not rules.comparison.equates(name, other) })
        and (duplicate.is_kept()
          or every other in sources { not rules.comparison.equates(name, other) })
        and every before in 0..at {
          not rules.comparison.equates(name, result[before].target.name())
        }
    }
  }

  // A new base is the start of the old one, as some source in the batch spells it.
  claim if succeeds {
    marked = planning.marked_of(result)
    originals = marked.map(duplicate => duplicate.source)
    every duplicate in marked {
      naming.starts_a_base(duplicate.target.base, duplicate.source, originals, rules)
    }
  }

  // Markers don't stack: the base under the new marker has no marker with a word, and no small
  // number in brackets.
  claim if succeeds {
    recognizer = Recognizer(rules.patterns())
    every duplicate in planning.marked_of(result) {
      not recognizer.has_certain_marker(duplicate.target.base)
    }
  }

  // Sources that share a base have copies that share one. Only a kept name may spell it its own
  // way.
  claim if succeeds {
    every a in planning.marked_of(result) {
      every b in planning.marked_of(result) {
        if rules.comparison.equates(a.source.base, b.source.base) { a.target.base == b.target.base }
      }
    }
  }

  claim if succeeds {
    every kept in result {
      every other in result {
        if kept.is_kept() and rules.comparison.equates(kept.source.base, other.source.base) {
          rules.comparison.equates(other.target.base, kept.target.base)
        }
      }
    }
  }

  // If a name is kept, so is each of its companions', where that's first listed.
  claim if succeeds {
    every kept in result {
      every at, other in result {
        if kept.is_kept()
            and rules.comparison.equates(kept.source.base, other.source.base)
            and rules.comparison.equates(kept.source.stem(), other.source.stem())
            and not other.is_kept() {
          any before in 0..at { rules.comparison.equates(sources[before], sources[at]) }
        }
      }
    }
  }

  // The others are a batch of their own, where companions get one marker, and so one number.
  claim if succeeds {
    marked = planning.marked_of(result)
    originals = marked.map(duplicate => duplicate.source)
    rounds = rounds_of(originals, in_use + sources, Siblings(in_use + sources, rules), rules)
    every a, first in marked {
      every b, second in marked {
        if naming.are_companions(originals, rounds, a, b, rules) {
          first.target.marker == second.target.marker
        }
      }
    }
  }

  // None of them has the stem of a name in use or a source, and so none becomes a stranger's
  // companion.
  claim if succeeds {
    siblings = Siblings(in_use + sources, rules)
    planning.have_new_stems(planning.marked_of(result), siblings.taken_stems(), rules)
  }

  // Each has its whole base and the lowest number that no old or new name has taken, unless that
  // base leaves no room.
  claim if succeeds {
    names = in_use + sources
    siblings = Siblings(names, rules)
    marked = planning.marked_of(result)
    originals = marked.map(duplicate => duplicate.source)
    copies = marked.map(duplicate => duplicate.target)
    any used: Taken {
      naming.has_only(used, names, siblings.taken_stems(), copies, rules)
        and every duplicate in marked {
          family = naming.family_of(rules.comparison.key(duplicate.source.base), originals, rules)
          naming.is_best(duplicate.target, family, used, rules)
        }
    }
  }

  // A refusal names one of the sources, and only blames an empty name or the limit if there is one.
  claim if fails refusal {
    sources.has(refusal.source)
      and (refusal.reason is :empty_name) == sources.has("")
      and (refusal.reason is not :no_room or rules.limit is not :unlimited)
  }

  claim terminates

  if sources.has("") { fail CannotName { source: "", reason: :empty_name } }

  old_names = in_use + sources
  siblings = Siblings(old_names, rules)
  split_sources = siblings.split_all(sources)
  prove every at, source in split_sources { source.name() == sources[at] }
  if not rules.keeps_free_names {
    plan = planning.with_markers(split_sources, old_names, siblings, rules)
    prove planning.marked_of(plan) == plan
    spec old_stems = Stems(in_use + sources, rules)
    proof keeps_splits(plan, split_sources, siblings, old_stems.of_all(in_use + sources), old_stems)
    return plan
  }

  may_keep = keeping.who_may_keep(split_sources, in_use, siblings, rules)
  prove every a, first in split_sources {
    every at, second in split_sources {
      if may_keep[a]
          and not may_keep[at]
          and rules.comparison.equates(first.stem(), second.stem()) {
        any before in 0..at { rules.comparison.equates(sources[before], sources[at]) }
      }
    }
  }

  plan = planning.with_kept_names(split_sources, may_keep, in_use, old_names, siblings, rules)

  // What `with_markers` claims is true of the copies that aren't kept.
  spec with_marker = planning.marked_of(plan)
  spec their_sources = with_marker.map(duplicate => duplicate.source)
  prove planning.are_ready(their_sources, old_names, siblings)
  prove planning.with_markers(their_sources, old_names, siblings, rules) returns _
  spec again = planning.with_markers(their_sources, old_names, siblings, rules)
  prove again == with_marker
  prove every duplicate in with_marker {
    every other in old_names { not rules.comparison.equates(duplicate.target.name(), other) }
  }

  prove every duplicate in plan {
    every other in in_use + sources {
      duplicate.is_kept() or not rules.comparison.equates(duplicate.target.name(), other)
    }
  }

  spec old_stems = Stems(in_use + sources, rules)
  proof keeps_splits(plan, split_sources, siblings, old_stems.of_all(in_use + sources), old_stems)
  plan
}

// Separates a name into its base, its copy marker, its tags and its extension. `in_use` has the
// names in the same place, and needn't have this one.
pub fn split(name: Str, in_use: [Text], rules: Rules) -> Parts {
  spec stems = Stems(in_use + [name], rules)

  claim terminates
  claim result.name() == name
  claim result.base.is_empty() == name.is_empty()
  claim is_well_split(result, stems.of_all(in_use + [name]), stems)

  names = in_use + [name]
  siblings = Siblings(names, rules)
  siblings.split(name)
}

// Separates each of the names that are in one place. It's much faster than a `split` for each.
pub fn split_all(names: [Text], rules: Rules) -> List<Parts> {
  spec stems = Stems(names, rules)

  claim terminates
  claim result.size == names.size and every at, name in names { result[at].name() == name }
  claim every parts in result { is_well_split(parts, stems.of_all(names), stems) }

  siblings = Siblings(names, rules)
  all = siblings.split_all(names)
  proof are_well_split(all, siblings, stems.of_all(names), stems)
  all
}

// Returns the names in use that share a selected name's stem and aren't selected, in their given
// order. Of names that are equal, or differ only in where their marker stands, just the selected
// one counts, or else the first, and a sidecar counts along with the one that it's named after. Add
// them to a batch to keep its companions together.
pub fn companions_left_out(selection: [Text], in_use: [Text], rules: Rules) -> List<Text> {
  claim terminates

  // The names are read as they would be for a batch.
  claim if split_all(in_use + selection, rules) returns all {
    candidates = left_out.candidates(all, in_use.size, rules)
    result == left_out.positions(candidates[in_use.size..], candidates[..in_use.size])
      .map(at => in_use[at])
  }

  // Whatever they're read as, only names in use are returned, and none that's selected.
  claim every name in result {
    in_use.has(name)
      and every selected in selection { not rules.comparison.equates(name, selected) }
  }

  all = split_all(in_use + selection, rules)
  candidates = left_out.candidates(all, in_use.size, rules)
  prove every at, name in in_use + selection {
    candidates[at].keys.name == rules.comparison.key(name)
  }

  found = left_out.positions(candidates[in_use.size..], candidates[..in_use.size])
  prove every at in found {
    at < in_use.size and every other in in_use.size..candidates.size {
      candidates[other].keys.name != candidates[at].keys.name
    }
  }

  found.map(at => in_use[at])
}

// These two carry what `Siblings` claims of its own stems over to the `Stems` in the claims above.

proof fn are_well_split(all: [Parts], siblings: Siblings, present: [Text], stems: Stems) {
  require identical(present, siblings.present), identical(stems, siblings.stems)
  require every parts in all { is_well_split(parts, siblings.present, siblings.stems) }

  claim every parts in all { is_well_split(parts, present, stems) }
}

proof fn keeps_splits(
  plan: [Duplicate],
  sources: [Parts],
  siblings: Siblings,
  present: [Text],
  stems: Stems,
) {
  require plan.size == sources.size, every at, duplicate in plan { duplicate.source == sources[at] }
  require identical(present, siblings.present), identical(stems, siblings.stems)
  require every source in sources { is_well_split(source, siblings.present, siblings.stems) }

  claim every duplicate in plan { is_well_split(duplicate.source, present, stems) }
}
