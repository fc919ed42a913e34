// Splits a list into runs of equal items, by their positions.

// The positions from `first` to `last`, including both.
pub data Run { first: Size, last: Size } where first <= last

pub fn Run.size(self) -> Int { @last - @first + 1 }

// Returns the runs in order, each as long as it can be.
pub fn split<T: Equal>(items: [T]) -> List<Run> {
  var runs = List<Run>()
  for at, item in items {
    if at > 0 and item == items[at - 1] {
      runs[runs.size - 1].last = at
    } else {
      runs.push(Run { first: at, last: at })
    }
  }

  runs
}
