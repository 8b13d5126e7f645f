// The herd command. It reads its files as one scenario, and prints what's in it.
import cli
import io
import system
import ./scenario { Mistake, Parser, Position, Scenario }

// Simulates sites that reclaim dead loops by moving their records together.
data Options {
  files: Files,  // the records, the script and the link delays, or - for standard input
}

type Files = List<cli.FileOrDash> where it.size > 0

Options is cli.Cli { files as "FILE" }

fn read_scenario(files: [cli.FileOrDash]) -> Scenario {
  var parser = Parser()
  for index, file in files {
    var line_number = 0
    io.reader_or_stdin(file.path()).each_line(line => {
      line_number += 1
      parser.add_line(Position { file: index, line: line_number }, line)
    })
  }

  parser.finish()
}

fn run(options: Options) {
  input = read_scenario(options.files)
  Console.print("{input.sites.size} sites, {input.records.size} records")
}

fn main() -> u8 {
  options = cli.read<Options>("herd") catch e { return cli.report(e) }
  run(options) catch e {
    return match e {
      Mistake(mistake) => {
        file = options.files[mistake.position.file].text()
        message = "{file}:{mistake.position.line}: {mistake.message}"
        io.report(1, "herd: {system.unquoted_line(message)}")
      }
      io.Error(error) => io.report(2, "herd: {error}")
    }
  }

  0
}
