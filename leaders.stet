// Finds which of many runs has the most numbers up to a given one, without trying each.
//
// The runs form a tree, in which each has all of its parent's numbers and adds some of its own. So
// below any run, the fullest is the one that has added the most to it. Think of counting upward
// from 2, as a race in which a run scores for each number that it has added. The lead only changes
// when a run is the first to reach a new score, so it's enough to record those moments.
//
// Say that one child adds 2 and 9, and another 3 and 4. The first is the first to score once, at 2,
// and the second is the first to score twice, at 4. So the first is the fullest up to 2 or 3, and
// the second from 4 on.

import ./runs { Run }

// For each run, the race among all the runs below it. It has the leader at a score of 1, then of 2,
// and so on, so the leaders' numbers rise.
pub type Leaders { of_run: List<List<Leader>> = [] }

// The position of the run that's the first to reach a score, and the number at which it does.
type Leader { run: Size, number: Int }

pub fn Leaders.empty() -> Leaders { Leaders {} }

// A parent is listed before its children. The first run is the root. Going backward, each
// child's own race is over before it enters its parent's.
pub fn Leaders.new(runs: [Run], parents: [Size]) -> Leaders {
  var leaders = Leaders { of_run: List.filled(runs.size, List<Leader>()) }
  for child in reverse 1..runs.size {
    // The child's own numbers score for every run below it alike, and none of those adds them
    // again. So the best of its branch scores at each of them, and at each of its leaders' numbers.
    added = runs[child].added() + leaders.of_run[child].map(leader => leader.number)
    rivals = added.sorted().map(number => Leader { run: leaders.fullest(child, number), number })

    // For each score, the parent keeps the branch that reaches it first.
    edit best = leaders.of_run[parents[child]]
    for at, rival in rivals {
      if at == best.size {
        best.push(rival)
      } else if rival.number < best[at].number {
        best[at] = rival
      }
    }
  }

  leaders
}

// Of this run and those that extend it, returns the one with the most numbers up to `highest`.
// That's the last to have taken the lead by then, or this run if none has scored yet.
pub fn Leaders.fullest(self, run: Size, highest: Int) -> Size {
  leaders = @of_run[run]
  count = leaders.partition_point(leader => leader.number <= highest)
  if count == 0 { run } else { leaders[count - 1].run }
}
