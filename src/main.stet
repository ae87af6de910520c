// The noisemap command. It exits with 1 for a mistake in the study or its grids, with 2 for a wrong
// command line, and with 3 if its output couldn't be written.
import cli
import io
import system
import ./exposure
import ./loading { BadInput }
import ./report

// Adds road, rail and aircraft noise into one daily exposure map. A study is a folder that has a
// study.json and the grids that it names.
data Options { command: Command }

type Command =
  | map(study: cli.File)  // count the residents in each noise band

Options is cli.Cli { command as "COMMAND" }

fn map(folder: Path) {
  plan = loading.read_study(folder)
  (city, _) = loading.read_city(folder, plan)
  found = exposure.survey(city, plan.bands_db)
  io.write_stdout(report.band_table(found.tally, plan.bands_db))
}

fn run(command: Command) {
  match command {
    :map(study) => map(study.path())
  }
}

fn main() -> u8 {
  options = cli.read<Options>("noisemap") catch e { return cli.report(e) }
  run(options.command) catch e {
    return match e {
      BadInput(bad) => io.report(1, "noisemap: {system.unquoted_line(bad.message)}")
      io.Error(error) => io.report(3, "noisemap: the output is incomplete: {error}")
    }
  }

  0
}
