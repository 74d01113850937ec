// Draws a run, with a row for the paver and one for each truck that's used. Time goes to the right.
import ./job { Job }
import ./simulation { Load, Run }
import ./units { Minutes, Ticks }

const columns_per_band = 60
const max_columns = 3 * columns_per_band
const columns_per_label = 10

const legend = """
  Paver:  # laying   ! stopped
  Trucks: L loading  > hauling  . queuing  U unloading  X rejected  < returning
  """

type Chart { minutes_per_column: Int, columns: Int, paver: List<u8>, trucks: List<List<u8>> }

pub fn draw(job: Job, run: Run) -> Text {
  require not run.loads.is_empty()

  var chart = Chart.blank(job, run)
  for i, load in run.loads { chart.paint_trip(job, run.truck(i), load) }

  // Rejections and stops go on top, so that they show however brief they are.
  var paver_free: Ticks? = none
  for i, load in run.loads {
    turn = chart.column(job, load.turn)
    if load.is_rejected {
      chart.trucks[run.truck(i) - 1][turn] = 'X'
      continue
    }

    if paver_free is some(stop) and stop < load.turn {
      from = chart.column(job, stop)
      paint(edit chart.paver, from, max(turn, from + 1), '!')
    }

    paver_free = load.leaves_paver
  }

  chart.text()
}

fn Chart.blank(job: Job, run: Run) -> Chart {
  // Trucks don't overtake, so the last to leave is the last to return.
  minutes = job.to_minutes(run.loads[run.loads.size - 1].returns, :up).to_int(:up)
  minutes_per_column = round_scale(minutes.ceil_div(max_columns - 1))
  columns = minutes.ceil_div(minutes_per_column) + 1
  truck_count = min(run.fleet, run.loads.size)
  row = List.filled(columns, u8(' '))
  Chart { minutes_per_column, columns, paver: row, trucks: List.filled(truck_count, row) }
}

// The first of 1, 2, 5, 10, 20, 50 and so on that's large enough.
fn round_scale(at_least: Int) -> Int {
  var power = 1
  loop {
    for digit in [1, 2, 5] {
      if digit * power >= at_least { return digit * power }
    }

    power *= 10
  }
}

// The column that starts nearest to this time.
fn Chart.column(self, job: Job, time: Ticks) -> Int {
  job.to_minutes(time, :down).units.mul_div(1, Minutes(@minutes_per_column).units, :half_up)
    else panic("dividing can't overflow")
}

fn Chart.paint_trip(edit self, job: Job, truck: Int, load: Load) {
  stages: [(Ticks, Ticks, u8); 5] = [
    (load.starts_loading, load.leaves_plant, 'L'),
    (load.leaves_plant, load.arrives, '>'),
    (load.arrives, load.turn, '.'),
    (load.turn, load.leaves_paver, 'U'),
    (load.leaves_paver, load.returns, '<'),
  ]
  for (start, end, mark) in stages {
    paint(edit @trucks[truck - 1], @column(job, start), @column(job, end), mark)
  }

  paint(edit @paver, @column(job, load.turn), @column(job, load.leaves_paver), '#')
}

fn paint(edit row: [u8], from: Int, to: Int, mark: u8) {
  for column in from..to { row[column] = mark }
}

fn Chart.text(self) -> Text {
  var text = "Timeline, at {@minutes_per_column.with_noun("minute")} to a column\n{legend}\n"
  for from in 0..@columns by columns_per_band {
    to = min(from + columns_per_band, @columns)
    if @trucks.all(row => row[from..to].trim().is_empty()) { continue }

    var axis = ""
    for column in from..to by columns_per_label {
      axis += "|{column * @minutes_per_column}".pad_end(columns_per_label)
    }

    text += "\n" + @line("Minute", axis) + @line("Paver", @paver[from..to])
    for i, row in @trucks { text += @line("Truck {i + 1}", row[from..to]) }
  }

  text
}

fn Chart.line(self, label: Str, marks: [u8]) -> Text {
  label_width = "Truck {@trucks.size}".size
  padded = "{label.pad_end(label_width)}  {marks.utf8_lossy()}"
  "{padded.trim_end()}\n"
}
