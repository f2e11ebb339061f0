// The evidence that a doubtful number counts copies: an original, and a run of numbers after it.

import ./markers { Layer }
import ./reader { Reader }

pub type Runs {
  // The key of each stem without its certain markers. Each could be the original of a copy.
  originals: Set<Text>,

  // For each base's key, the numbers over 1 that stand beside it, in order.
  numbers: Map<Text, List<Int>>,

  // How many numbers there are on all the bases.
  pub readonly total: Int,
}
  claim every _, list in @numbers { is_rising(list) and list.all(number => number > 1) }

// The numbers over 1 on some bases that go together. There's a piece for each base's key, with the
// numbers that no earlier one has. Runs that begin with the same bases share those pieces.
pub type Run { pub readonly keys: List<Text> = [], pieces: List<Frozen<List<Int>>> = [] }
  claim every piece in @pieces { is_rising(piece.value) and piece.all(number => number > 1) }
  claim every at, piece in @pieces {
    every number in piece.value { not is_in_first(at, @pieces, number) }
  }

// `present` has the stems of the names in one place.
pub fn Runs.new(present: [Text], reader: Reader) -> Runs {
  claim result.are_of(present, reader)

  var originals = Set<Text>(), numbers = Map<Text, List<Int>>()
  for at, stem in present {
    invariant every key: Text {
      originals.has(key) == has_original(key, present[..at], reader)
    }

    invariant lists_numbers(numbers, present[..at], reader)

    originals.add(reader.core_key(stem))
    note_numbers(edit numbers, stem, reader)
  }

  put_in_order(edit numbers)
  prove lists_numbers(numbers, present, reader)
  prove every key: Text { originals.has(key) == has_original(key, present, reader) }
  prove every key: Text {
    every number: Int {
      range_list(2, number).count(other => lists(numbers, key, other))
        == range_list(2, number).count(other => has_number(key, other, present, reader))
    }
  } by {
    count_same(
      range_list(2, number),
      other => lists(numbers, key, other),
      other => has_number(key, other, present, reader),
    )
  }

  Runs { originals, total: numbers.map((_, list) => list.size).sum(), numbers }
}

fn put_in_order(edit numbers: Map<Text, List<Int>>) {
  claim every _, list in numbers { is_rising(list) }
  claim every key: Text {
    every number: Int {
      lists(numbers, key, number) == lists(old numbers, key, number)
    }
  }

  for _, edit list in numbers {
    list.sort()
    list.dedup()
  }
}

fn note_numbers(edit numbers: Map<Text, List<Int>>, stem: Str, reader: Reader) {
  claim every key: Text {
    every number: Int {
      lists(numbers, key, number)
        == (lists(old numbers, key, number)
          or shows(reader.recognizer.layers(stem), key, number, reader))
    }
  }

  layers = reader.recognizer.layers(stem)
  for at, layer in layers {
    invariant every key: Text {
      every number: Int {
        lists(numbers, key, number)
          == (lists(old numbers, key, number) or shows(layers[..at], key, number, reader))
      }
    }

    if layer.number > 1 {
      numbers.get_or_insert(reader.core_key(layer.inner), []).push(layer.number)
    }
  }
}

// A number counts copies if its original is here, and so are most of the numbers up to it. That
// allows for a few deleted copies, but "Apollo" doesn't make a copy of "Apollo 13".
pub fn Runs.lead_to(self, key: Str, number: Int) -> Bool {
  spec listed = range_list(2, number).count(other => lists(@numbers, key, other))

  claim result == (@originals.has(key) and 2 * (listed + 2) > number)

  @originals.has(key)
    and if @numbers.get(key) is some(list) { are_most(list, number) } else { are_most([], number) }
}

pub fn Runs.count_on(self, key: Str) -> Size {
  if @numbers.get(key) is some(list) { list.size } else { 0 }
}

// Returns `run` with the numbers on one more base.
pub fn Runs.extended(self, run: Run, key: Str) -> Run {
  claim result.keys == run.keys + [key]
  claim every number: Int {
    result.lists(number) == (run.lists(number) or @has(key, number))
  }

  added: List<Int> = if @numbers.get(key) is some(list) {
    list.filter(number => not run.has(number))
  } else {
    []
  }

  Run { keys: run.keys + [key], pieces: run.pieces + [Frozen.of(added)] }
}

pub fn Run.empty() -> Run {
  claim result.keys.is_empty() and every number: Int { not result.lists(number) }

  Run {}
}

// Returns the numbers that only its last base has, in order.
pub fn Run.added(self) -> [Int] { @pieces[@pieces.size - 1].value }

fn Run.has(self, number: Int) -> Bool {
  claim result == @lists(number)

  @pieces.any(piece => is_among(piece.value, number))
}

fn is_among(numbers: [Int], number: Int) -> Bool {
  proved require is_rising(numbers)

  claim result == numbers.has(number)

  numbers.get(numbers.partition_point(other => other < number)) == number
}

pub fn Run.leads_to(self, number: Int) -> Bool {
  claim result == (2 * (range_list(2, number).count(other => @lists(other)) + 2) > number)

  var lower = 0
  for at, piece in @pieces {
    invariant lower == range_list(2, number).count(other => is_in_first(at, @pieces, other))

    proof count_below(piece.value, number)
    proof count_one_more(self, at, number)
    lower += piece.partition_point(other => other < number)
  }

  number <= highest_count(lower)
}

fn are_most(numbers: [Int], number: Int) -> Bool {
  proved require is_rising(numbers) and numbers.all(other => other > 1)

  claim result == (2 * (range_list(2, number).count(other => numbers.has(other)) + 2) > number)

  proof count_below(numbers, number)
  number <= highest_count(numbers.partition_point(other => other < number))
}

// Returns the highest number that this many lower ones lead to. The original and the name that's
// being judged are two more.
pub fn highest_count(lower: Int) -> Int { 2 * (lower + 2) - 1 }

// The claims above are written in these terms.

pub spec fn Runs.are_of(self, present: [Text], reader: Reader) -> Bool {
  opaque
  every key: Text {
    every number: Int {
      @lead_to(key, number) == run_leads_to(key, number, present, reader)
        and @has(key, number) == has_number(key, number, present, reader)
    }
  }
}

pub spec fn Runs.has(self, key: Str, number: Int) -> Bool { lists(@numbers, key, number) }

pub spec fn Run.lists(self, number: Int) -> Bool { is_in_first(@pieces.size, @pieces, number) }

spec fn is_in_first(count: Int, pieces: [Frozen<List<Int>>], number: Int) -> Bool {
  any at, piece in pieces { at < count and piece.has(number) }
}

// Whether each number is one that `all` has on one of the run's bases.
pub spec fn Run.is_of(self, all: Runs) -> Bool {
  opaque
  every number: Int {
    if @lists(number) {
      any key in @keys { all.has(key, number) }
    }
  }
}

// Whether the stems have an original with this key, and more than half of the numbers from 1 to
// `number`. The original stands for 1, and the name that's being judged for `number`.
pub spec fn run_leads_to(key: Str, number: Int, present: [Text], reader: Reader) -> Bool {
  between = range_list(2, number).count(other => has_number(key, other, present, reader))
  has_original(key, present, reader) and 2 * (between + 2) > number
}

pub spec fn has_original(key: Str, present: [Text], reader: Reader) -> Bool {
  any stem in present { reader.core_key(stem) == key }
}

pub spec fn has_number(key: Str, number: Int, present: [Text], reader: Reader) -> Bool {
  any stem in present { shows(reader.recognizer.layers(stem), key, number, reader) }
}

pub spec fn shows(layers: [Layer], key: Str, number: Int, reader: Reader) -> Bool {
  number > 1 and any layer in layers {
    layer.number == number and reader.core_key(layer.inner) == key
  }
}

spec fn lists(numbers: Map<Text, List<Int>>, key: Str, number: Int) -> Bool {
  numbers.get(key) is some(list) and list.has(number)
}

spec fn lists_numbers(numbers: Map<Text, List<Int>>, present: [Text], reader: Reader) -> Bool {
  every key: Text {
    every number: Int {
      lists(numbers, key, number) == has_number(key, number, present, reader)
    }
  }
}

spec fn is_rising(list: [Int]) -> Bool {
  every b in 0..list.size {
    every a in 0..b { list[a] < list[b] }
  }
}

proof fn count_below(list: [Int], number: Int) {
  require is_rising(list), every other in list { other > 1 }
  decreases max(number, 0)

  spec below = range_list(2, number).count(other => list.has(other))

  claim 0 <= below <= list.size and every at, other in list { (other < number) == (at < below) }

  if number > 2 { count_below(list, number - 1) }
}

// No number is in two pieces, so their counts add up.
proof fn count_one_more(run: Run, at: Int, number: Int) {
  require 0 <= at < run.pieces.size
  decreases max(number, 0)

  claim range_list(2, number).count(other => is_in_first(at + 1, run.pieces, other))
    == range_list(2, number).count(other => is_in_first(at, run.pieces, other))
      + range_list(2, number).count(other => run.pieces[at].has(other))

  if number > 2 { count_one_more(run, at, number - 1) }
}
