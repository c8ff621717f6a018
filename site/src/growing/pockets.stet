// Divides a chart's open poses into pockets. Within a pocket the antler can get anywhere by
// sliding, and to get to another it has to twist. The depth of a pocket is the fewest slices that
// the antler has to twist through to get from there to the open air.
import ./chart { Chart, Spot, slices }

// Open cells in one row, from the column `from` up to but not including `to`.
data Run { from: u16, to: u16 }

fn Run.meets(self, other: Run) -> Bool { @from < other.to and other.from < @to }

// The runs of all the rows of all the slices, in order. Those of line `n` begin at `starts[n]`.
type Runs { size: Int, all: List<Run>, starts: List<u32> }

// `way_out` is the next pocket toward the open air, and `middle` is the middle of its longest run.
pub data Pocket { middle: Spot, width: Int, depth: Int? = none, way_out: Int? = none }

pub type Pockets { runs: Runs, pocket_of_run: List<u32>, pub readonly all: List<Pocket> }

pub fn Pockets.of(chart: Chart) -> Pockets {
  runs = Runs.of(chart)
  var pockets = Pockets { pocket_of_run: runs.grouped(), runs, all: [] }
  pockets.find_middles()
  pockets.find_depths()
  pockets
}

// Which pocket a spot is in. It's none if the spot is blocked, or off the chart.
pub fn Pockets.at(self, spot: Spot) -> Int? {
  if spot.row < 0 or spot.row >= @runs.size { return none }
  line = spot.slice.floor_mod(slices) * @runs.size + spot.row
  for run in @runs.starts[line]..@runs.starts[line + 1] {
    if @runs.all[run].from <= spot.column < @runs.all[run].to { return @pocket_of_run[run] }
  }

  none
}

fn Runs.of(chart: Chart) -> Runs {
  var runs = Runs { size: chart.size, all: [], starts: [0] }
  for slice in 0..slices {
    for row in 0..chart.size {
      add_runs(edit runs.all, chart.row(slice, row))
      runs.starts.push(u32(runs.all.size))
    }
  }

  runs
}

// A row begins and ends in the open, so each change from one bit to the next ends a run or starts
// one.
fn add_runs(edit runs: List<Run>, row: [u64]) {
  var from: u16 = 0, carry: u64 = 0
  for at, word in row {
    var changes = word ^ ((word <<% 1) | carry)
    carry = word >> 63
    while changes != 0 {
      bit = changes.trailing_zeros()
      column = u16(at * 64 + bit)
      if (word >> bit) & 1 == 1 { runs.push(Run { from, to: column }) } else { from = column }
      changes &= changes - 1
    }
  }

  runs.push(Run { from, to: u16(row.size * 64) })
}

// Calls `visit` for each run of one line and each run of another that share a column.
inline fn Runs.each_meeting(self, line: Int, other_line: Int, visit: fn(u32, u32)) {
  var one = @starts[line], other = @starts[other_line]
  while one < @starts[line + 1] and other < @starts[other_line + 1] {
    if @all[one].meets(@all[other]) { visit(one, other) }
    if @all[one].to < @all[other].to { one += 1 } else { other += 1 }
  }
}

// Numbers the runs so that those which are joined within a slice have the same number.
fn Runs.grouped(self) -> List<u32> {
  var parents = List.filled_by(@all.size, run => u32(run))
  for slice in 0..slices {
    for line in slice * @size + 1..(slice + 1) * @size {
      @each_meeting(line - 1, line, (above, below) => join(edit parents, above, below))
    }
  }

  // A run's parent comes before it, and so has its number already.
  var numbers = List<u32>(), count: u32 = 0
  for run, parent in parents {
    numbers.push(if parent == run { count } else { numbers[parent] })
    if parent == run { count += 1 }
  }

  numbers
}

fn join(edit parents: [u32], one: u32, other: u32) {
  (first, second) = (root(edit parents, one), root(edit parents, other))
  parents[max(first, second)] = min(first, second)
}

fn root(edit parents: [u32], run: u32) -> u32 {
  var at = run
  while parents[at] != at {
    parents[at] = parents[parents[at]]
    at = parents[at]
  }

  at
}

fn Pockets.find_middles(edit self) {
  for line in 0..slices * @runs.size {
    for at in @runs.starts[line]..@runs.starts[line + 1] {
      (run, number) = (@runs.all[at], @pocket_of_run[at])
      width = Int(run.to - run.from)
      if number < @all.size and width <= @all[number].width { continue }

      middle = Spot {
        slice: line / @runs.size,
        row: line % @runs.size,
        column: run.from + width / 2,
      }

      if number < @all.size {
        @all[number] = Pocket { middle, width }
      } else {
        @all.push(Pocket { middle, width })
      }
    }
  }
}

// For each pocket, those in the slices on either side that share a cell with it.
fn Pockets.neighbors(self) -> List<List<u32>> {
  var neighbors = List.filled(@all.size, List<u32>())
  lines = slices * @runs.size
  for line in 0..lines {
    @runs.each_meeting(line, (line + @runs.size) % lines, (run, other_run) => {
      (one, other) = (@pocket_of_run[run], @pocket_of_run[other_run])
      if not neighbors[one].has(other) {
        neighbors[one].push(other)
        neighbors[other].push(one)
      }
    })
  }

  neighbors
}

fn Pockets.find_depths(edit self) {
  neighbors = @neighbors()
  var waiting = Deque<(u32, Int)>()
  for slice in 0..slices {
    open_air = @pocket_of_run[@runs.starts[slice * @runs.size]]
    @all[open_air].depth = 0
    waiting.push_back((open_air, 0))
  }

  while waiting.pop_front() is some((number, depth)) {
    for neighbor in neighbors[number] {
      if @all[neighbor].depth is not none { continue }
      @all[neighbor].depth = depth + 1
      @all[neighbor].way_out = Int(number)
      waiting.push_back((neighbor, depth + 1))
    }
  }
}
