// Finds which of many runs has the most numbers below a given one, without trying each.
//
// The runs form a tree, in which each has its parent's numbers and adds some more.

import ./runs { Run }

// For each run, a list with a leader for each count from 1 up.
pub type Leaders { of_run: List<List<Leader>> = [] }

// Of the runs that extend another, the one that's the first to have added so many numbers to it,
// and the number with which it has.
type Leader { run: Size, number: Int }

pub fn Leaders.empty() -> Leaders { Leaders {} }

// A parent is listed before its children. The first run is the root.
pub fn Leaders.new(runs: [Run], parents: [Size]) -> Leaders {
  var leaders = Leaders { of_run: List.filled(runs.size, List<Leader>()) }
  for child in reverse 1..runs.size {
    added = runs[child].added() + leaders.of_run[child].map(leader => leader.number)
    rivals = added.sorted().map(number => Leader { run: leaders.fullest(child, number), number })
    edit best = leaders.of_run[parents[child]]
    for at, rival in rivals {
      if at == best.size {
        best.push(rival)
      } else if rival.number < best[at].number {
        best[at] = rival
      }
    }
  }

  leaders
}

// Of this run and those that extend it, returns the one with the most numbers up to `highest`.
pub fn Leaders.fullest(self, run: Size, highest: Int) -> Size {
  leaders = @of_run[run]
  count = leaders.partition_point(leader => leader.number <= highest)
  if count == 0 { run } else { leaders[count - 1].run }
}
