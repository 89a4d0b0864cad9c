// The command line, and all of the program's reading and writing.
import cli
import io
import system
import ./decoder
import ./encoder
import ./patterns { Pattern }
import ./plan { Plan }
import ./report
import ./samples
import ./survey { SurveyedRoad }

// A damaged log is never turned into a bill: nothing is printed until the decoder has accepted a
// log, and the survey has accepted all of that log's events.
claim before io.with_stdout(_) {
  any decoder.decode(_) returned log {
    any survey.survey(surveyed) returned _ { identical(surveyed, log) }
  }
}

claim never uses Stdout except [io.with_stdout, cli.read, cli.report]

// Turns a road striping truck's log into painted lines and billable lengths.
type Command =
  | report(log: cli.File, Billing)  // print quantities, stretches and gaps
  | check(log: cli.File, Checking)  // compare the paint with a work plan
  | sprays(log: cli.File)           // list where each spray landed
  | sample(Sample)                  // write a sample file

type Sample =
  | shift(Output)     // a short log with reversals, repeats, gaps and a lost pass
  | highway(Highway)  // a log of a long, flawless job
  | patterns(Output)  // line patterns that fit both logs
  | plan(Output)      // a work plan that fits the shift

data Billing {
  patterns: cli.File,  // the line patterns to recognize, as CSV
  by_job: Bool,        // also print each job's quantities
}

data Checking {
  patterns: cli.File,  // the line patterns to recognize, as CSV
  plan: cli.File,      // the work that was ordered, as CSV
}

data Output {
  out: cli.File,  // the file to create, which mustn't exist
}

data Highway {
  out: cli.File,                 // the file to create, which mustn't exist
  km: samples.Kilometers = 100,  // the length of the highway
}

Command is cli.Cli
Billing is cli.Cli { patterns as "-p --patterns FILE", by_job as "--by-job" }
Checking is cli.Cli { patterns as "-p --patterns FILE", plan as "--plan FILE" }
Output is cli.Cli { out as "-o --out FILE" }
Highway is cli.Cli { out as "-o --out FILE" }

// Why a run stopped.
data Failure { exit_code: u8, message: Text }

const exit_bad_input = 1
const exit_file_error = 2

fn bad_input(file: cli.File, message: Str) -> Failure {
  Failure { exit_code: exit_bad_input, message: "{file.text()}: {message}" }
}

fn file_error(error: io.Error) -> Failure {
  Failure { exit_code: exit_file_error, message: "{error}" }
}

fn read_bytes(file: cli.File) -> List<u8> {
  io.reader(file.path()).read_all() catch e { fail file_error(e) }
}

fn read_patterns(file: cli.File) -> List<Pattern> {
  text = read_bytes(file).into_text() else fail bad_input(file, "the patterns aren't UTF-8 text")
  patterns.parse(text) catch bad { fail bad_input(file, bad.message) }
}

fn read_plan(file: cli.File, known: [Pattern]) -> Plan {
  text = read_bytes(file).into_text() else fail bad_input(file, "the plan isn't UTF-8 text")
  plan.parse(text, known) catch bad { fail bad_input(file, bad.message) }
}

fn read_log(file: cli.File) -> List<SurveyedRoad> {
  contents = read_bytes(file)
  log = decoder.decode(contents) catch damage { fail bad_input(file, damage.message()) }
  survey.survey(log) catch bad_pass { fail bad_input(file, bad_pass.message()) }
}

fn print(text: Str) {
  io.with_stdout(add => add(text)) catch e { fail file_error(e) }
}

// A real log may be the only record of a day's work, so a sample never replaces a file.
fn save_sample(out: cli.File, contents: [u8]) {
  io.save_new(out.path(), contents) catch e { fail file_error(e) }
}

fn run(command: Command) {
  match command {
    :report(log, billing) =>
      print(report.billing(read_log(log), read_patterns(billing.patterns), billing.by_job))
    :check(log, checking) => {
      roads = read_log(log)
      known = read_patterns(checking.patterns)
      print(report.against_plan(roads, known, read_plan(checking.plan, known)))
    }
    :sprays(log) => print(report.sprays(read_log(log)))
    :sample(:patterns(output)) => save_sample(output.out, samples.patterns)
    :sample(:plan(output)) => save_sample(output.out, samples.plan)
    :sample(:shift(output)) => save_sample(output.out, encoder.encode(samples.shift()))
    :sample(:highway(highway)) =>
      save_sample(highway.out, encoder.encode(samples.highway(highway.km)))
  }
}

fn main() -> u8 {
  command = cli.read<Command>("stripes") catch e { return cli.report(e) }
  run(command) catch failure {
    return io.report(failure.exit_code, "stripes: {system.unquoted_line(failure.message)}")
  }

  0
}
