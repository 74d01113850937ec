// The form in which a test gives a job to both the model and the real code.
import ./job { Job }
import ./job_file
import ./units { Degrees, Minutes, Tons, TonsPerHour }

pub data Row { minutes: Minutes, degrees: Degrees }

// A job as a planner writes it.
pub data Plan {
  total: Tons,
  capacity: Tons,
  tons_per_hour: TonsPerHour,
  loading: Minutes,
  haul: Minutes,
  back: Minutes,
  max_trucks: Int,
  laying_temperature: Degrees,
  cooling: List<Row>,
  is_paced: Bool = false,
  cushion: Minutes = 0,
  paving_starts: Int? = none,  // In minutes since midnight.
  extra_trucks: Int = 0,
}

pub fn Plan.text(self) -> Text {
  var text = """
    total tons: {@total}
    truck tons: {@capacity}
    paver tons per hour: {@tons_per_hour}
    loading minutes: {@loading}
    haul minutes: {@haul}
    return minutes: {@back}
    max trucks: {@max_trucks}
    laying temperature: {@laying_temperature}
    """
  for row in @cooling { text += "\nafter {row.minutes} minutes: {row.degrees}" }
  if @is_paced { text += "\ndispatch: paced" }
  if @cushion > 0 { text += "\ncushion minutes: {@cushion}" }
  if @extra_trucks > 0 { text += "\nextra trucks: {@extra_trucks}" }
  if @paving_starts is some(time) {
    text += "\npaving starts: {time / 60}:{(time % 60).zero_pad(2)}"
  }

  text
}

pub fn Plan.job(self) -> Job {
  job_file.parse(@text()) catch e { panic("{e.message}") }
}

pub fn Plan.without_cooling(self) -> Plan {
  degrees = @laying_temperature
  Plan { ..self, cooling: [Row { minutes: 0, degrees }, Row { minutes: 100_000, degrees }] }
}
