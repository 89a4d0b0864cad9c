// The command line, and all of the program's reading and writing.
import cli
import io
import system
import ./decoder
import ./encoder
import ./report
import ./samples
import ./survey { SurveyedRoad }

// Turns a road striping truck's log into painted lines and billable lengths.
type Command =
  | sprays(log: cli.File)  // list where each spray landed
  | sample(Sample)         // write a sample file

type Sample =
  | shift(Output)     // a short log with reversals, repeats, gaps and a lost pass
  | highway(Highway)  // a log of a long, flawless job
  | patterns(Output)  // line patterns that fit both logs

data Output {
  out: cli.File,  // the file to create, which mustn't exist
}

data Highway {
  out: cli.File,                 // the file to create, which mustn't exist
  km: samples.Kilometers = 100,  // the length of the highway
}

Command is cli.Cli
Output is cli.Cli { out as "-o --out FILE" }
Highway is cli.Cli { out as "-o --out FILE" }

// Why a run stopped.
data Failure { exit_code: u8, message: Text }

const exit_bad_input = 1
const exit_file_error = 2

fn bad_input(file: cli.File, message: Str) -> Failure {
  Failure { exit_code: exit_bad_input, message: "{file.text()}: {message}" }
}

fn file_error(error: io.Error) -> Failure {
  Failure { exit_code: exit_file_error, message: "{error}" }
}

fn read_log(file: cli.File) -> List<SurveyedRoad> {
  contents = io.reader(file.path()).read_all() catch e { fail file_error(e) }
  log = decoder.decode(contents) catch damage { fail bad_input(file, damage.message()) }
  survey.survey(log) catch bad_pass { fail bad_input(file, bad_pass.message()) }
}

fn print(text: Str) {
  io.with_stdout(add => add(text)) catch e { fail file_error(e) }
}

// A real log may be the only record of a day's work, so a sample never replaces a file.
fn save_sample(out: cli.File, contents: [u8]) {
  io.save_new(out.path(), contents) catch e { fail file_error(e) }
}

fn run(command: Command) {
  match command {
    :sprays(log) => print(report.sprays(read_log(log)))
    :sample(:patterns(output)) => save_sample(output.out, samples.patterns)
    :sample(:shift(output)) => save_sample(output.out, encoder.encode(samples.shift()))
    :sample(:highway(highway)) =>
      save_sample(highway.out, encoder.encode(samples.highway(highway.km)))
  }
}

fn main() -> u8 {
  command = cli.read<Command>("stripes") catch e { return cli.report(e) }
  run(command) catch failure {
    return io.report(failure.exit_code, "stripes: {system.unquoted_line(failure.message)}")
  }

  0
}
