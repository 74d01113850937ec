// Draws a run, with a row for the paver and one for each truck that's used. Time goes to the right.
import ./job { Job }
import ./simulation { Load, Run, is_a_run, keeps_time }
import ./units { Minutes, Ticks }

const columns_per_band = 60
const max_columns = 3 * columns_per_band
const columns_per_label = 10

const legend = """
  Paver:  # laying   ! stopped
  Trucks: L loading  > hauling  . queuing  U unloading  X rejected  < returning
  """

type Chart { minutes_per_column: Int, columns: Int, paver: List<u8>, trucks: List<List<u8>> }

// Each row is as wide as the chart, and the last column's minute can be counted.
spec fn Chart.is_sound(self) -> Bool {
  1 <= @columns <= max_columns
    and @minutes_per_column >= 1
    and @minutes_per_column * max_columns <= Int.max_value()
    and @paver.size == @columns
    and every row in @trucks { row.size == @columns }
}

spec fn Chart.has_shape_of(self, other: Chart) -> Bool {
  @minutes_per_column == other.minutes_per_column
    and @columns == other.columns
    and @trucks.size == other.trucks.size
}

spec fn Chart.reaches(self, job: Job, time: Int) -> Bool {
  0 <= time <= (@columns - 1) * @minutes_per_column * 100 * job.paver_rate.units
}

pub fn draw(job: Job, run: Run) -> Text {
  require not run.loads.is_empty()
  proved require is_a_run(job, run.loads)

  claim never panics

  var chart = Chart.blank(job, run)
  spec blank = chart
  for i, load in run.loads {
    invariant chart.is_sound() and chart.has_shape_of(blank)

    chart.paint_trip(job, run.truck(i), load)
  }

  // Rejections and stops go on top, so that they show however brief they are.
  var paver_free: Ticks? = none
  for i, load in run.loads {
    invariant chart.is_sound() and chart.has_shape_of(blank)
    invariant if paver_free is some(stop) { stop >= 0 }

    turn = chart.column(job, load.turn)
    if load.is_rejected {
      chart.trucks[run.truck(i) - 1][turn] = 'X'
      continue
    }

    if paver_free is some(stop) and stop < load.turn {
      from = chart.column(job, stop)
      paint(edit chart.paver, from, max(turn, from + 1), '!')
    }

    paver_free = load.leaves_paver
  }

  chart.text()
}

fn Chart.blank(job: Job, run: Run) -> Chart {
  proved require is_a_run(job, run.loads)

  claim never panics
  claim result.is_sound() and result.trucks.size == min(run.fleet, run.loads.size)
  claim every load in run.loads { result.reaches(job, load.returns) }

  // Trucks don't overtake, so the last to leave is the last to return.
  minutes = job.to_minutes(run.loads[run.loads.size - 1].returns, :up).to_int(:up)
  minutes_per_column = round_scale(minutes.ceil_div(max_columns - 1))
  columns = minutes.ceil_div(minutes_per_column) + 1
  proof mul_monotonic(minutes, (columns - 1) * minutes_per_column, 100 * job.paver_rate.units)
  prove run.loads[run.loads.size - 1].returns <= minutes * 100 * job.paver_rate.units
  truck_count = min(run.fleet, run.loads.size)
  row = List.filled(columns, u8(' '))
  Chart { minutes_per_column, columns, paver: row, trucks: List.filled(truck_count, row) }
}

// The first of 1, 2, 5, 10, 20, 50 and so on that's large enough.
fn round_scale(at_least: Int) -> Int {
  proved require 0 <= at_least <= Int.max_value() / 10

  claim never panics
  claim max(at_least, 1) <= result <= 10 * max(at_least, 1)

  var power = 1
  loop {
    decreases 2 * max(at_least, 1) - power

    for digit in [1, 2, 5] {
      if digit * power >= at_least { return digit * power }
    }

    power *= 10
  }
}

// The column that starts nearest to this time.
fn Chart.column(self, job: Job, time: Ticks) -> Int {
  proved require @is_sound() and @reaches(job, time)

  claim never panics
  claim 0 <= result < @columns

  job.to_minutes(time, :down).units.mul_div(1, Minutes(@minutes_per_column).units, :half_up)
    else panic("dividing can't overflow")
}

fn Chart.paint_trip(edit self, job: Job, truck: Int, load: Load) {
  proved require @is_sound() and 1 <= truck <= @trucks.size
  proved require load.starts_loading >= 0
    and keeps_time(job, load)
    and load.laid >= 0
    and @reaches(job, load.returns)

  claim never panics
  claim @is_sound() and @has_shape_of(old self)

  stages: [(Ticks, Ticks, u8); 5] = [
    (load.starts_loading, load.leaves_plant, 'L'),
    (load.leaves_plant, load.arrives, '>'),
    (load.arrives, load.turn, '.'),
    (load.turn, load.leaves_paver, 'U'),
    (load.leaves_paver, load.returns, '<'),
  ]
  for (start, end, mark) in stages {
    paint(edit @trucks[truck - 1], @column(job, start), @column(job, end), mark)
  }

  paint(edit @paver, @column(job, load.turn), @column(job, load.leaves_paver), '#')
}

fn paint(edit row: [u8], from: Int, to: Int, mark: u8) {
  for column in from..to { row[column] = mark }
}

fn is_blank(marks: [u8]) -> Bool { marks.trim().is_empty() }

fn Chart.text(self) -> Text {
  var text = "Timeline, at {@minutes_per_column.with_noun("minute")} to a column\n{legend}\n"
  for from in 0..@columns by columns_per_band {
    to = min(from + columns_per_band, @columns)
    if is_blank(@paver[from..to]) and @trucks.all(row => is_blank(row[from..to])) { continue }

    var axis = ""
    for column in from..to by columns_per_label {
      axis += "|{column * @minutes_per_column}".pad_end(columns_per_label)
    }

    text += "\n" + @line("Minute", axis) + @line("Paver", @paver[from..to])
    for i, row in @trucks { text += @line("Truck {i + 1}", row[from..to]) }
  }

  text
}

fn Chart.line(self, label: Str, marks: [u8]) -> Text {
  label_width = "Truck {@trucks.size}".size
  padded = "{label.pad_end(label_width)}  {marks.utf8_lossy()}"
  "{padded.trim_end()}\n"
}
