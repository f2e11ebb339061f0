// Chooses the names of a batch of copies.
//
// A family is the sources that share a base. Within it, a group is the sources that also share a
// marker, such as a photo and its sidecar. A family's copies get one base, and a group's one
// number.

import ./markers { Recognizer }
import ./parts { Parts }
import ./rules { Rules }
import ./shortening
import ./siblings { Siblings }
import ./taken { Search, Taken }

pub data Duplicate { source: Parts, target: Parts }

pub data CannotName { source: Text, reason: Reason }

pub table Reason   | explanation: Str {
  empty_name       | "it has no name to start from"
  no_room          | "the limit leaves no room for a base beside the marker and the extension"
  names_look_alike | "the comparison can't tell the new names apart"
}

CannotName is Shown {
  fn text(self) -> Text { "can't name a copy of \"{@source}\": {@reason.explanation}" }
}

pub fn plan(names: [Text], in_use: [Text], rules: Rules) -> List<Duplicate> fails CannotName {
  if names.has("") { fail CannotName { source: "", reason: :empty_name } }

  present = in_use + names
  siblings = Siblings(present, rules)
  var taken = Taken()
  for name in present { _ = taken.add(name, siblings.stem_of(name), rules) }

  sources = names.map(name => siblings.split(name))
  positions = List.filled_by(sources.size, at => at)
  var targets = List.filled<Parts?>(sources.size, none)
  for _, family in positions.group_by(at => rules.comparison.key(sources[at].base)) {
    named = name_family(family.map(at => sources[at]), edit taken, rules, siblings.recognizer)
    for member, target in named {
      at = family[member]

      // The search avoids earlier names, but a caller's comparison may equate two in one family.
      if not taken.add(target.name(), target.stem(), rules) {
        fail refusal(sources[at], :names_look_alike)
      }

      targets[at] = target
    }
  }

  positions.map(at => Duplicate {
    source: sources[at],
    target: targets[at] else panic("every source is in a family"),
  })
}

// Tries the whole base first. If any name is then too long, it shortens the base for all of them
// and looks for numbers again, since a shorter base has other names in its way.
fn name_family(
  family: [Parts],
  edit taken: Taken,
  rules: Rules,
  recognizer: Recognizer,
) -> List<Parts> {
  claim taken.names == old taken.names
  claim if succeeds { result.size == family.size }
  claim if succeeds {
    every member, target in result {
      rules.limit.allows(target.name())
        and target.base == result[0].base
        and family[0].base.starts_with(target.base)
        and target.extension == family[member].extension
        and any number: Int { target.marker == rules.pattern.marker(number) }
    }
  }

  groups = groups_of(family, rules)
  var base = copy family[0].base, lowest: Int = rules.pattern.first_number
  loop {
    invariant family[0].base.starts_with(base)
    decreases base.size

    numbers = groups.numbers(base, lowest, edit taken, rules)
      else fail refusal(family[0], :names_look_alike)

    targets = List.filled_by(family.size, member => Parts {
      base,
      marker: rules.pattern.marker(numbers[groups.of_member[member]]),
      extension: family[member].extension,
    })

    too_long =
      targets.find_where(target => not rules.limit.allows(target.name())) else return targets
    ends_name = targets.any(target => target.ends_with_base())
    base = shortening.shorter_base(targets[too_long], ends_name, rules, recognizer)
      else fail refusal(family[too_long], :no_room)

    // The numbers don't start over, or a tenth copy would be labeled as the first.
    lowest = numbers[0]
  }
}

// `extensions` has a list for each group, and `of_member` has each member's place in it.
type Groups { extensions: List<List<Text>> = [], of_member: List<Size> = [] }

// A name that's listed again asks for another copy, which goes with the next of its companions'.
fn groups_of(family: [Parts], rules: Rules) -> Groups {
  var groups = Groups {}, places = Map<(Text, Int), Size>(), mentions = Map<Text, Int>()
  for source in family {
    edit mention = mentions.get_or_insert(rules.comparison.key(source.name()), 0)
    mention += 1
    place = places.get_or_insert((rules.comparison.key(source.stem()), mention), places.size)
    if place == groups.extensions.size { groups.extensions.push([]) }
    groups.extensions[place].push(source.extension)
    groups.of_member.push(place)
  }

  groups
}

// Returns a number for each group, in rising order from `lowest`.
fn Groups.numbers(self, base: Str, lowest: Int, edit taken: Taken, rules: Rules) -> List<Int>? {
  var numbers = List<Int>(), next = lowest
  for extensions in @extensions {
    number = try taken.search(Search { base, extensions, lowest: next }, rules)
    numbers.push(number)
    next = number + 1
  }

  numbers
}

fn refusal(source: Parts, reason: Reason) -> CannotName {
  CannotName { source: source.name(), reason }
}
