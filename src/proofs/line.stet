// Lemmas about the ways back to the turbine.
part of line

// A way passes each pole at most once, so `route` never mistakes it for a loop.
proof fn way_is_short(line: Line, way: [Int]) {
  require line.is_way(way)
  claim way.size <= line.poles.size + 1

  prove every j in 0..way.size {
    every i in 0..j { way[i] != way[j] }
  } by {
    never_returns(line, way, i, j)
  }

  pigeonhole(way[..way.size - 1], id => id, line.poles.keys())
}

// If it came back to a pole, it would go on as it did the first time, and never reach the turbine.
proof fn never_returns(line: Line, way: [Int], i: Int, j: Int) {
  require line.is_way(way) and 0 <= i < j < way.size
  claim way[i] != way[j]
  decreases way.size - j

  if j + 1 < way.size { never_returns(line, way, i + 1, j + 1) }
}
