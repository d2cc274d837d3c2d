// The command that drives the library. It reads the files and prints the report.

import cli
import io
import json { Json }
import scan
import system
import ./batch
import ./bench { Module }
import ./grading { Graded }
import ./report
import ./standards { ModuleType }

// Grades used battery modules from their bench results.
data Options { command: Command }

type Command =
  | grade(modules: cli.File, Grading)  // grade each module in a file

data Grading {
  limits: cli.File,  // the correction table and limits for each type of module
}

Options is cli.Cli { command as "COMMAND" }
Grading is cli.Cli { limits as "--limits FILE" }

// A file couldn't be read, or what it holds can't be used.
type BadInput { message: Text }

// An unknown field is refused, since it may be a measurement or a limit that someone relies on.
fn read_json<T: Json + Owned>(file: cli.File) -> T {
  contents = io.read_text(file.path()) catch e { fail BadInput { message: "{e.unquoted()}" } }
  json.decode_strict<T>(contents) catch e {
    line = e.offset.map(offset => ":{scan.position(contents, offset).line}") else ""
    fail BadInput { message: "{file.text()}{line}: {e}" }
  }
}

fn read_and_grade(file: cli.File, types: [ModuleType]) -> List<Graded> {
  modules = read_json<List<Module>>(file)
  batch.grade_all(modules, types) catch e { fail BadInput { message: "{file.text()}: {e}" } }
}

fn run(command: Command) -> Text {
  match command {
    :grade(modules, options) => {
      types = read_json<List<ModuleType>>(options.limits)
      report.grades(read_and_grade(modules, types))
    }
  }
}

fn main() -> u8 {
  options = cli.read<Options>("battery") catch e { return cli.report(e) }
  output = run(options.command) catch e {
    return io.report(2, "battery: {system.unquoted_line(e.message)}")
  }

  io.with_stdout(add => add(output)) catch e {
    return io.report(3, "battery: the report is incomplete: {e}")
  }

  0
}
