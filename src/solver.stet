// A complete search for a way to meet some goals from limited bins. It knows parts and items only
// by number: supply.stet sets up its problems and reads its answers.
//
// It takes one goal at a time, uses the goal's first way as often as it can, and leaves the rest to
// the next way. Each dead end says which goals and bins were to blame. So the search skips back
// over choices that had nothing to do with it, and remembers it so as not to run into it again.
import ./effort { Effort }

pub type TaskId = Size

// A bin is either an item's shelf, or a tray of one repair's unused pieces of one part.
pub type BinId = Size

// A task is a list of ways, the most wanted first. One that obtains pieces has a `spare` way and
// then `buy` ways. One that meets a need has `route` ways.
pub type Way =
  | spare(tray: BinId)
  | buy(shelf: BinId, tray: BinId, pack_size: Int, contents: List<(BinId, Int)>)
  | route(piece: TaskId, companions: List<(TaskId, Int)>)

pub data Problem {
  tasks: List<List<Way>> = [],
  levels: List<Int> = [],  // what each bin holds at first
  goals: List<(TaskId, Int)> = [],
}

// `depth` is 0 for one of the problem's own goals, 1 for its companion, and so on.
pub data Choice { task: TaskId, way: Size, uses: Int, depth: Size }

// `impossible` names some of the problem's goals, by position, that can't all be met however much
// the bins other than `bins` hold.
pub type Answer = solved(List<Choice>) | impossible(goals: List<Size>, bins: List<BinId>)

// To do a task `count` times, by its ways from `way` on. It's a companion of the tasks `within`.
data Goal { task: TaskId, count: Int, way: Size = 0, within: List<TaskId> = [] }

// The goals at these positions of the agenda can't all be met with what these bins now hold.
data Blame { positions: Set<Size>, bins: Set<BinId> = Set() }

// A goal fails whenever `others` are waiting too, and the bins hold no more than `levels`.
data DeadEnd { others: List<(Size, Goal)>, levels: List<(BinId, Int)> }

// A goal that was at `position` of the agenda, and how often its way is being used. `blame` is why
// that can't be more often.
data Attempt { goal: Goal, position: Size, uses: Int, blame: Blame }

type Solver {
  tasks: [List<Way>],
  levels: List<Int>,
  agenda: List<Goal>,  // a stack
  attempts: List<Attempt> = [],
  dead_ends: Map<Goal, List<DeadEnd>> = Map(),
}

// Checking a dead end is about this many times quicker than a step of the search.
const dead_ends_per_step = 32

pub fn solve(problem: Problem, edit effort: Effort) -> Answer {
  agenda = problem.goals.reversed().map(((task, count)) => Goal { task, count })
  var solver = Solver { tasks: problem.tasks, levels: problem.levels, agenda }
  while solver.agenda.last() is some(goal) {
    effort.spend(1 + (solver.dead_ends.get(goal)?.size else 0) / dead_ends_per_step)
    blame = solver.known_blame(goal) else {
      solver.begin_next_goal()
      continue
    }

    if solver.backtrack(blame) is some(final) {
      goals = final.positions.map(position => Size(problem.goals.size - 1 - position))
      return :impossible(goals.sorted(), final.bins.keys().sorted())
    }
  }

  :solved(solver.attempts.filter(attempt => attempt.uses > 0).map(attempt => {
    goal = attempt.goal
    Choice { task: goal.task, way: goal.way, uses: attempt.uses, depth: goal.within.size }
  }))
}

fn Solver.way_of(self, goal: Goal) -> read Way { @tasks[goal.task][goal.way] }

// Returns why the goal at the top of the agenda fails, if that's known without a search.
fn Solver.known_blame(self, goal: Goal) -> Blame? {
  top = Size(@agenda.size - 1)
  if goal.way == @tasks[goal.task].size { return Blame { positions: Set.of([top]) } }

  dead_end = try (try @dead_ends.get(goal)).last_where(known => {
    known.levels.all(((bin, level)) => @levels[bin] <= level)
      and known.others.all(((position, other)) => position < top and @agenda[position] == other)
  })

  Blame {
    positions: Set.of(dead_end.others.map(other => other.0) + [top]),
    bins: Set.of(dead_end.levels.map(level => level.0)),
  }
}

// Returns how many uses of a way would meet a goal.
fn Way.uses_for(self, count: Int) -> Int {
  if self is :buy(_, _, pack_size, _) { count.ceil_div(pack_size) } else { count }
}

// Returns the bin that a way takes from, and how many pieces each use takes.
fn Way.source(self) -> (BinId, Int)? {
  match self {
    :spare(tray) => (tray, 1)
    :buy(shelf, _, pack_size, _) => (shelf, pack_size)
    :route(_, _) => none
  }
}

// Returns how often the goal's way could be used now, and the bins which decide that.
fn Solver.most_uses(self, goal: Goal) -> (Int, List<BinId>) {
  match @way_of(goal) {
    :spare(bin) | :buy(bin, _, _, _) => (@levels[bin], [bin])
    :route(piece, companions) => {
      // A need that ends up as its own companion could have been met that second way at once.
      if companions.any(((task, _)) => task == goal.task or goal.within.has(task)) {
        return (0, [])
      }

      sources = @tasks[piece].filter_map(way => way.source())
      (sources.sum(((bin, pieces)) => @levels[bin] * pieces), sources.map(source => source.0))
    }
  }
}

fn Solver.begin_next_goal(edit self) {
  goal = @agenda.pop() else panic("there's a next goal")
  position = @agenda.size
  enough = @way_of(goal).uses_for(goal.count)
  (most, bins) = @most_uses(goal)
  var blame = Blame { positions: Set.of([position]) }
  if most < enough { blame.bins.extend(bins) }
  @make(Attempt { goal, position, uses: min(most, enough), blame })
}

// Returns how much of its goal an attempt leaves to the later ways.
fn Solver.remainder(self, attempt: Attempt) -> Int {
  pieces = if @way_of(attempt.goal) is :buy(_, _, pack_size, _) { pack_size } else { 1 }
  max(attempt.goal.count - attempt.uses * pieces, 0)
}

// Moves an attempt's stock, or with a `sign` of -1, moves it back.
fn Solver.move_stock(edit self, attempt: Attempt, sign: Int) {
  used = attempt.goal.count - @remainder(attempt)
  match @tasks[attempt.goal.task][attempt.goal.way] {
    :spare(tray) => @levels[tray] -= sign * used
    :buy(shelf, tray, _, contents) => {
      @levels[shelf] -= sign * attempt.uses
      for (bin, pieces) in contents { @levels[bin] += sign * attempt.uses * pieces }
      @levels[tray] -= sign * used
    }
    :route(_, _) => {}
  }
}

// Puts the remainder on the agenda first, so that it's at the attempt's own position, and above
// it the goals that the way calls for.
fn Solver.make(edit self, take attempt: Attempt) {
  goal = attempt.goal
  @move_stock(attempt, 1)
  remainder = @remainder(attempt)
  if remainder > 0 {
    @agenda.push(Goal { ..goal, count: remainder, way: goal.way + 1 })
  }

  if attempt.uses > 0 and @tasks[goal.task][goal.way] is :route(piece, companions) {
    for (task, count) in reverse companions {
      @agenda.push(Goal { task, count: count * attempt.uses, within: goal.within + [goal.task] })
    }

    @agenda.push(Goal { task: piece, count: attempt.uses })
  }

  @attempts.push(attempt)
}

// Says whether using the attempt's way less often could get around a dead end.
fn Solver.is_way_blamed(self, attempt: Attempt, blame: Blame) -> Bool {
  if attempt.uses == 0 { return false }
  if @way_of(attempt.goal).source() is some((bin, _)) { return blame.bins.has(bin) }
  first_called_for = attempt.position + if @remainder(attempt) > 0 { 1 } else { 0 }
  blame.positions.any(position => position >= first_called_for)
}

// Undoes attempts until one that's to blame can be changed. If none can, returns the blame as it
// falls on the problem's own goals.
fn Solver.backtrack(edit self, take first_blame: Blame) -> Blame? {
  var blame = first_blame
  while @attempts.pop() is some(last) {
    var attempt = last
    @move_stock(attempt, -1)
    @agenda.truncate(attempt.position)

    is_way_blamed = @is_way_blamed(attempt, blame)
    if is_way_blamed or blame.positions.has(attempt.position) {
      others = blame.positions.filter(position => position < attempt.position)
      attempt.blame.positions.add_all(others)
      attempt.blame.bins.add_all(blame.bins)

      // Saving a spare never helps, since a later goal could buy whatever this one would have to.
      if is_way_blamed and @way_of(attempt.goal) is not :spare(_) {
        attempt.uses -= 1
        @make(attempt)
        return none
      }

      @remember(attempt)
      blame = attempt.blame
    }

    @agenda.push(attempt.goal)
  }

  blame
}

fn Solver.remember(edit self, attempt: Attempt) {
  others = attempt.blame.positions.filter(position => position < attempt.position)
  dead_end = DeadEnd {
    others: others.map(position => (position, @agenda[position])),
    levels: attempt.blame.bins.map(bin => (bin, @levels[bin])),
  }

  @dead_ends.get_or_insert(attempt.goal, []).push(dead_end)
}
