// Names copies of things, such as files, layers and documents, under declared patterns.

pub module

import ./naming
import ./parts
import ./rules as settings
import ./siblings { Siblings }

pub type Rules = settings.Rules
pub type Limit = settings.Limit
pub type Comparison = settings.Comparison
pub type Parts = parts.Parts
pub type Duplicate = naming.Duplicate
pub type CannotName = naming.CannotName
pub type Reason = naming.Reason

// Returns a name for a copy of `source`. `in_use` has the names in the place where the copy will
// go. The source's own name counts as one of them, whether or not it's listed.
pub fn name_copy(source: Str, in_use: [Text], rules: Rules) -> Text fails CannotName {
  name_copies([source], in_use, rules)[0]
}

// Returns a name for a copy of each source, in the same order. Sources that differ only in their
// extensions get names that do too. To make several copies of a source, list it several times.
pub fn name_copies(sources: [Text], in_use: [Text], rules: Rules) -> List<Text> fails CannotName {
  plan_copies(sources, in_use, rules).map(duplicate => duplicate.target.name())
}

// Chooses the same names as `name_copies`, and returns the parts of each old and new name.
pub fn plan_copies(sources: [Text], in_use: [Text], rules: Rules) -> List<Duplicate>
    fails CannotName {
  naming.plan(sources, in_use, rules)
}

// Separates a name into its base, its copy marker and its extension. `in_use` has the names in the
// same place, and needn't have this one.
pub fn split(name: Str, in_use: [Text], rules: Rules) -> Parts {
  claim result.name() == name

  Siblings(in_use + [name], rules).split(name)
}

// Separates each of the names that are in one place. It's much faster than a `split` for each.
pub fn split_all(names: [Text], rules: Rules) -> List<Parts> {
  claim result.size == names.size and every at, name in names { result[at].name() == name }

  evidence = Siblings(names, rules)
  names.map(name => evidence.split(name))
}
