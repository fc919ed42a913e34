// Splits a list into runs of equal items, by their positions.

// The positions from `first` to `last`, including both.
pub data Run { first: Size, last: Size } where first <= last

pub fn Run.size(self) -> Int { @last - @first + 1 }

pub spec fn Run.has(self, at: Int) -> Bool { @first <= at <= @last }

// Returns the runs in order, each as long as it can be.
pub fn split<T: Equal>(items: [T]) -> List<Run> {
  claim every at in 0..items.size { result.count(run => run.has(at)) == 1 }
  claim every index in 1..result.size { result[index].first == result[index - 1].last + 1 }
  claim every run in result {
    run.last < items.size
      and (every at in run.first..run.last + 1 { items[at] == items[run.first] })
      and (run.first == 0 or items[run.first - 1] != items[run.first])
      and (run.last + 1 == items.size or items[run.last + 1] != items[run.first])
  }

  var runs = List<Run>()
  for at, item in items {
    if at > 0 and item == items[at - 1] {
      runs[runs.size - 1].last = at
    } else {
      runs.push(Run { first: at, last: at })
    }
  }

  runs
}
