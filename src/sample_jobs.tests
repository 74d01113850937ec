// Jobs for the tests, in whole minutes and whole tons.
import ./job { Job }
import ./job_file

// The mix starts at 150 degrees, and loses one each minute until the table ends.
pub data Sample {
  total: Int = 100,
  capacity: Int = 20,
  tons_per_hour: Int = 120,
  loading: Int = 2,
  haul: Int = 10,
  back: Int = 8,
  max_trucks: Int = 6,
  hot_minutes: Int = 60,
  table_minutes: Int = 100,
}

pub fn Sample.text(self) -> Text {
  """
    total tons: {@total}
    truck tons: {@capacity}
    paver tons per hour: {@tons_per_hour}
    loading minutes: {@loading}
    haul minutes: {@haul}
    return minutes: {@back}
    max trucks: {@max_trucks}
    laying temperature: {150 - @hot_minutes}
    after 0 minutes: 150
    after {@table_minutes} minutes: {150 - @table_minutes}
    """
}

pub fn Sample.job(self) -> Job {
  job_file.parse(@text()) catch e { panic("{e.message}") }
}
