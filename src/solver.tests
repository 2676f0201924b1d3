import ./effort { GaveUp }

// Adds a task that obtains one piece from any of these shelves.
fn Problem.add_goal(edit self, shelves: [BinId], count: Int = 1) {
  tray = @levels.size
  @levels.push(0)
  @goals.push((@tasks.size, count))
  var ways: List<Way> = [:spare(tray)]
  for shelf in shelves { ways.push(:buy(shelf, tray, 1, [(tray, 1)])) }
  @tasks.push(ways)
}

fn solve_within(problem: Problem, steps: Size) -> Answer {
  var effort = Effort.new(steps)
  solve(problem, edit effort)
}

test "an earlier goal makes way for a later one" {
  var problem = Problem { levels: [2, 2] }
  problem.add_goal([0, 1], 2)
  problem.add_goal([0])
  expect solve_within(problem, 100) == :solved([
    Choice { task: 0, way: 1, uses: 1, depth: 0 },
    Choice { task: 0, way: 2, uses: 1, depth: 0 },
    Choice { task: 1, way: 1, uses: 1, depth: 0 },
  ])
  expect solve_within(problem, 3) fails GaveUp {}
}

test "choices that aren't to blame aren't tried again" {
  var problem = Problem { levels: [1, 100, 100] }
  problem.add_goal([0])
  for _ in 0..60 { problem.add_goal([1, 2]) }
  problem.add_goal([0])
  expect solve_within(problem, 200) == :impossible([0, 61], [0, 3, 64])
}

test "a dead end is searched only once" {
  var problem = Problem { levels: [10, 10, 10] }
  for _ in 0..31 { problem.add_goal([0, 1, 2]) }
  expect solve_within(problem, 100_000) is :impossible(_, _)
}
