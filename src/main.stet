// asphalt FILE
//
// Reads a paving job, and reports the smallest fleet of trucks that keeps the paver moving.
import cli
import io
import system
import ./booking { Lineup }
import ./call_out
import ./job { Fleet, Job }
import ./job_file
import ./report
import ./search { Search }
import ./simulation { simulate }
import ./tally { Tally }
import ./timeline
import ./verdict { Verdict }

// Finds the smallest fleet of asphalt trucks that keeps the paver moving.
data Options {
  file: cli.FileOrDash,  // the job file, or - for standard input
  all: Bool,             // compare every fleet up to the limit, even after one works
  trucks: Fleet?,        // show this fleet's tons and timeline, in place of the best one's
  loads: Bool,           // list each load's times and temperature
}

Options is cli.Cli { file as "FILE", trucks as "--trucks N" }

const no_fleet_works: u8 = 1
const bad_input: u8 = 2
const lost_output: u8 = 3

fn read_job(file: cli.FileOrDash) -> Job {
  // A comment may hold a degree sign in some other encoding, which does no harm.
  job_file.parse(io.reader_or_stdin(file.path()).read_all().utf8_lossy())
}

fn full_report(job: Job, found: Search, options: Options) -> Text {
  proved require found.is_for(job)

  claim terminates

  verdict = Verdict.of(job, found)
  Lineup { fleet, regulars } = booking.lineup(found, verdict.booked, options.trucks)
  run = simulate(job, fleet)
  tally = Tally.of(job, run.loads)
  var sections: List<Text> = [report.opening(job, found, verdict)]
  if report.table_warning(job, found.tallies + verdict.tallies() + [tally]) is some(warning) {
    sections.push(warning)
  }

  sections.push(report.comparison(job, found))
  sections.push(report.account(job, fleet, tally))
  if job.paving_starts is some(paving_starts) and tally.start is some(start) {
    sections.push(call_out.sheet(job, run, regulars, start, paving_starts))
  }

  sections.push(timeline.draw(job, run))
  if options.loads { sections.push(report.load_list(job, run)) }
  sections.join("\n")
}

fn complain(exit_code: u8, message: Str) -> u8 {
  io.report(exit_code, "asphalt: {system.unquoted_line(message)}")
}

fn main() -> u8 {
  claim never panics

  options = cli.read<Options>("asphalt") catch e { return cli.report(e) }
  job = read_job(options.file) catch e {
    return complain(bad_input, match e {
      io.Error(reason) => "{reason}"
      job_file.Mistake(mistake) => mistake.text()
    })
  }

  found = search.search(job, if options.all { :every_fleet } else { :until_one_works })
  io.with_stdout(print => print(full_report(job, found, options))) catch e {
    return complain(lost_output, "the report is incomplete: {e}")
  }

  if found.smallest is none { no_fleet_works } else { 0 }
}
