// Names copies of things, such as files, layers and documents, under declared patterns.

pub module

import ./rules as settings
import ./siblings { Siblings }

pub type Rules = settings.Rules
pub type Limit = settings.Limit
pub type Comparison = settings.Comparison
pub type Parts = siblings.Parts

// Separates a name into its base, its copy marker and its extension. `in_use` has the names in the
// same place, and needn't have this one.
pub fn split(name: Str, in_use: [Text], rules: Rules) -> Parts {
  Siblings(in_use + [name], rules).split(name)
}

// Separates each of the names that are in one place. It's much faster than a `split` for each.
pub fn split_all(names: [Text], rules: Rules) -> List<Parts> {
  evidence = Siblings(names, rules)
  names.map(name => evidence.split(name))
}
