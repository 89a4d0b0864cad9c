// The command line, and all of the program's reading and writing.
import cli
import io
import system
import ./encoder
import ./samples

// Turns a road striping truck's log into painted lines and billable lengths.
type Command =
  | sample(Sample)  // write a sample file

type Sample =
  | shift(Output)     // a short log with reversals, repeats, gaps and a lost pass
  | highway(Highway)  // a log of a long, flawless job

data Output {
  out: cli.File,  // the file to create, which mustn't exist
}

data Highway {
  out: cli.File,                 // the file to create, which mustn't exist
  km: samples.Kilometers = 100,  // the length of the highway
}

Command is cli.Cli
Output is cli.Cli { out as "-o --out FILE" }
Highway is cli.Cli { out as "-o --out FILE" }

// Why a run stopped.
data Failure { exit_code: u8, message: Text }

const exit_file_error = 2

// A real log may be the only record of a day's work, so a sample never replaces a file.
fn save_sample(out: cli.File, contents: [u8]) {
  io.save_new(out.path(), contents) catch e {
    fail Failure { exit_code: exit_file_error, message: "{e}" }
  }
}

fn run(command: Command) {
  match command {
    :sample(:shift(output)) => save_sample(output.out, encoder.encode(samples.shift()))
    :sample(:highway(highway)) =>
      save_sample(highway.out, encoder.encode(samples.highway(highway.km)))
  }
}

fn main() -> u8 {
  command = cli.read<Command>("stripes") catch e { return cli.report(e) }
  run(command) catch failure {
    return io.report(failure.exit_code, "stripes: {system.unquoted_line(failure.message)}")
  }

  0
}
