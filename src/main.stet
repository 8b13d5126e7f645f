// The herd command. It reads its files as one scenario, simulates it and prints a report.
import cli
import io
import system
import ./ids { Ticks }
import ./label { Hops }
import ./report { Report }
import ./scenario { Bytes, Mistake, Parser, Scenario }
import ./simulation { Period, Settings, Simulation }

const defaults = Settings {}

// Simulates sites that reclaim dead loops by moving their records together.
data Options {
  files: Files,  // the records, the script and the link delays, or - for standard input
  period: Period = defaults.period,  // ticks between a site's collections
  delay: Ticks = defaults.delay,  // ticks that a message takes, on a link with no delay line
  horizon: Hops = defaults.horizon,  // suspect a record that's more than N crossings from any user
  patience: Hops = defaults.patience,  // crossings that a loop waits for a higher site to claim it
  carry: Bytes?,  // move a record of more than BYTES bytes without its contents
  trace: Bool,  // print every event, and not only the loops
}

type Files = List<cli.FileOrDash> where it.size > 0

Options is cli.Cli { files as "FILE", carry as "--carry BYTES" }

fn read_scenario(files: [cli.FileOrDash]) -> Scenario {
  var parser = Parser()
  for index, file in files {
    parser.start_file(index)
    io.reader_or_stdin(file.path()).each_line(piece => parser.add_lines(piece))
  }

  parser.finish()
}

fn simulate_files(options: Options) {
  input = read_scenario(options.files)
  settings = Settings {
    period: options.period,
    delay: options.delay,
    horizon: options.horizon,
    patience: options.patience,
    carry: options.carry,
  }

  io.with_stdout(write => {
    var run = Simulation(input, settings), output = Report(input, options.trace), lines = ""
    while run.advance() {
      for event in run.events { output.add(run.now, event, edit lines) }
      write(lines)
      lines.clear()
    }

    write(output.summary(run.now, run.traffic, run.lateness, run.records_apart()))
  })
}

fn main() -> u8 {
  options = cli.read<Options>("herd") catch e { return cli.report(e) }
  simulate_files(options) catch e {
    return match e {
      Mistake(mistake) => {
        file = options.files[mistake.position.file].text()
        message = "{file}:{mistake.position.line}: {mistake.message}"
        io.report(1, "herd: {system.unquoted_line(message)}")
      }
      io.Error(error) => io.report(2, "herd: {error}")
    }
  }

  0
}
