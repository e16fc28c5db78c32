import ./grid
import ./town

test "a link that was made first is given up if that saves a bus" {
  // Run 0 would take run 2, which is the only one that run 1 can reach.
  expect smallest([[2, 3], [2], [], []]) == [[0, 3], [1, 2]]
}

test "one bus drives a whole chain, and runs that clash each need their own" {
  expect smallest([[1], [2], []]) == [[0, 1, 2]]
  expect smallest([[], [], []]) == [[0], [1], [2]]
  expect smallest([]).is_empty()
}

test "the search can move every link in turn, with a run for each lot in town" {
  // Each run takes the one after next, until the last but one needs them all to take the next.
  count = grid.junction_count * town.lots_per_junction
  var followers = List<List<Size>>.filled(count, [])
  for run in 0..count - 2 { followers[run] = [run + 2, run + 1] }
  followers[count - 2] = [count - 1]
  expect smallest(followers).size == 1
}

type SmallRun = Int where 0 <= it < 7

// Tries every bus for every run. `last_runs` has the run that each bus drove last.
fn fewest_by_trial(followers: [List<Size>], run: Size, last_runs: [Size]) -> Int {
  if run == followers.size { return last_runs.size }
  var fewest = fewest_by_trial(followers, run + 1, last_runs + [run])
  for bus, last in last_runs {
    if not followers[last].has(run) { continue }
    var after: List<Size> = last_runs
    after[bus] = run
    fewest = min(fewest, fewest_by_trial(followers, run + 1, after))
  }

  fewest
}

test "the fleet is as small as trying everything finds" (pairs: List<(SmallRun, SmallRun)>) {
  var followers = List<List<Size>>.filled(7, [])
  for (a, b) in pairs {
    if a != b { followers[min(a, b)].push(max(a, b)) }
  }

  expect smallest(followers).size == fewest_by_trial(followers, 0, [])
}
