// Cuts time into cells at every release and deadline. Nothing arrives or falls due inside a cell,
// so the cost of planning depends on the number of jobs and not on the number of ticks.

import ./cell_set { CellSet }
import ./sharing { Need, are_within }

pub type Tick = Int where it >= 0
pub type Work = Int where it >= 0
pub type JobId = distinct Int

// A job that was accepted. As in a Job, `work` is its total. `remaining` is the part still to do.
pub data Task { id: JobId, work: Work, remaining: Work, release: Tick, deadline: Tick }
  where release < deadline

pub spec fn Task.lies_in(self, start: Int, end: Int) -> Bool {
  start <= @release and @deadline <= end
}

// The work that can only be done between `start` and `end`.
pub spec fn demand(tasks: [Task], start: Int, end: Int) -> Int {
  tasks.sum(task => if task.lies_in(start, end) { task.remaining } else { 0 })
}

pub spec fn remaining_of(tasks: [Task], id: JobId) -> Int {
  tasks.sum(task => if task.id == id { task.remaining } else { 0 })
}

pub spec fn ids_rise(tasks: [Task]) -> Bool {
  every j in 0..tasks.size {
    every i in 0..j { tasks[i].id < tasks[j].id }
  }
}

// Cell `i` runs from `cuts[i]` to `cuts[i + 1]`. There's a need for each task, in the same order.
pub type Timeline { pub readonly cuts: List<Tick>, pub readonly needs: List<Need> }
  claim rise(@cuts) and are_within(@needs, max(@cuts.size - 1, 0))

pub fn Timeline.new(tasks: [Task]) -> Timeline {
  claim never panics
  claim terminates
  claim result.is_of(tasks)
    and result.needs.sum(need => need.remaining) == tasks.sum(task => task.remaining)

  cuts = cuts_of(tasks)
  needs = tasks.map(task => Need {
    first: position(cuts, task.release),
    end: position(cuts, task.deadline),
    remaining: task.remaining,
  })

  Timeline { cuts, needs }
}

pub fn Timeline.cell_count(self) -> Size { max(@cuts.size - 1, 0) }

pub fn Timeline.ticks_in(self, cell: Size) -> Int {
  claim result == @length(cell)

  @cuts[cell + 1] - @cuts[cell]
}

pub spec fn Timeline.length(self, cell: Int) -> Int {
  claim result >= 0 and (result > 0) == (0 <= cell < @cuts.size - 1)

  if 0 <= cell < @cuts.size - 1 { @cuts[cell + 1] - @cuts[cell] } else { 0 }
}

// The ticks in those of `cells` that are in `set`.
pub spec fn Timeline.time_of(self, cells: [Size], set: CellSet) -> Int {
  cells.sum(cell => if set.has(cell) { @length(cell) } else { 0 })
}

// Says that `cells` are some of the timeline's, in order of time.
pub spec fn Timeline.has_cells(self, cells: [Size]) -> Bool {
  (every cell in cells { cell < @cuts.size - 1 }) and every j in 0..cells.size {
    every i in 0..j { cells[i] < cells[j] }
  }
}

pub spec fn rise(numbers: [Int]) -> Bool {
  every j in 0..numbers.size {
    every i in 0..j { numbers[i] < numbers[j] }
  }
}

pub spec fn Timeline.is_of(self, tasks: [Task]) -> Bool {
  @needs.size == tasks.size and every at, task in tasks { stands_for(@needs[at], task, @cuts) }
}

spec fn stands_for(need: Need, task: Task, cuts: [Tick]) -> Bool {
  need.remaining == task.remaining
    and cuts.get(need.first) == task.release
    and cuts.get(need.end) == task.deadline
}

// Returns every release and deadline, once and in order.
fn cuts_of(tasks: [Task]) -> List<Tick> {
  claim rise(result) and are_cut_by(tasks, result)
  claim never panics
  claim terminates

  var cuts = List<Tick>()
  for at, task in tasks {
    // This and the step below make the proof quick, which matters since each importer repeats it.
    invariant are_cut_by(tasks[..at], cuts)

    cuts.push(task.release)
    cuts.push(task.deadline)
  }

  spec unsorted = cuts
  cuts.sort_by_int(tick => tick)

  // Sorting loses no tick.
  prove every tick in unsorted { cuts.has(tick) }
  cuts.dedup()
  cuts
}

spec fn are_cut_by(tasks: [Task], cuts: [Tick]) -> Bool {
  every task in tasks { cuts.has(task.release) and cuts.has(task.deadline) }
}

fn position(cuts: [Tick], tick: Tick) -> Size {
  proved require rise(cuts) and cuts.has(tick)
  claim result < cuts.size and cuts[result] == tick

  at = cuts.partition_point(cut => cut < tick)
  if cuts.get(at) != tick { panic("every release and deadline is a cut") }
  at
}
