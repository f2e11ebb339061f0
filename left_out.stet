// Finds the companions that a selection leaves behind.

import ./parts { Parts }
import ./rules { Rules }

// Returns the positions in `in_use` of the names that are left out, in order.
pub fn positions(selection: [Parts], in_use: [Parts], rules: Rules) -> List<Size> {
  claim every at: Size { result.has(at) == is_left_out(at, selection, in_use, rules) }
  claim every b in 0..result.size {
    every a in 0..b { result[a] < result[b] }
  }

  stems = Set.of(selection.map(parts => stem_key(parts, rules)))
  var names = Set.of(selection.map(parts => rules.comparison.key(parts.name())))
  var usual_names = Set.of(selection.map(parts => rules.comparison.key(parts.usual_name())))
  var found = List<Size>()
  for at, parts in in_use {
    if not stems.has(stem_key(parts, rules)) { continue }
    is_new_name = names.add(rules.comparison.key(parts.name()))
    is_new_usual_name = usual_names.add(rules.comparison.key(parts.usual_name()))
    if is_new_name and is_new_usual_name { found.push(at) }
  }

  found
}

// One stem can have two bases, as in "Копия (1).txt" and "Копия.pdf (1)". Those aren't copied
// alike.
fn stem_key(parts: Parts, rules: Rules) -> (Text, Text) {
  (rules.comparison.key(parts.base), rules.comparison.key(parts.stem()))
}

// The claims are written in these terms.

// Whether this name goes with a selected one, and isn't the same as one that's selected or that
// came before it.
pub spec fn is_left_out(at: Int, selection: [Parts], in_use: [Parts], rules: Rules) -> Bool {
  0 <= at < in_use.size
    and goes_with(in_use[at], selection, rules)
    and (every selected in selection { not are_same(selected, in_use[at], rules) })
    and every before in 0..at {
      not (goes_with(in_use[before], selection, rules)
        and are_same(in_use[before], in_use[at], rules))
    }
}

pub spec fn goes_with(parts: Parts, selection: [Parts], rules: Rules) -> Bool {
  any selected in selection {
    rules.comparison.equates(selected.base, parts.base)
      and rules.comparison.equates(selected.stem(), parts.stem())
  }
}

// Whether two names are equal, or differ only in where their markers stand.
pub spec fn are_same(a: Parts, b: Parts, rules: Rules) -> Bool {
  rules.comparison.equates(a.name(), b.name())
    or rules.comparison.equates(a.usual_name(), b.usual_name())
}
