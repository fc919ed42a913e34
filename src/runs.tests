fn ends(items: [Int]) -> List<(Int, Int)> { split(items).map(run => (run.first, run.last)) }

test ends {
  []                 => []
  [7]                => [(0, 0)]
  [7, 7, 8, 7, 7, 7] => [(0, 1), (2, 2), (3, 5)]
}
