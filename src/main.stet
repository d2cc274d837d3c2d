// The command that drives the library. It reads the files and prints the report.

import cli
import io
import json { Json }
import scan
import system
import ./batch { Batch }
import ./bench { Module }
import ./conflicts { Conflict }
import ./matching
import ./repair
import ./report
import ./spelling
import ./standards { ModuleType }

// Grades used battery modules from their bench results, and finds replacements for a pack.
data Options { command: Command }

type Command =
  | grade(modules: cli.File, Grading)   // grade each module in a file
  | replace(pack: cli.File, Replacing)  // list the replacements for one module of a pack
  | repair(pack: cli.File, Repairing)   // plan the fewest swaps that repair a pack

data Grading {
  limits: cli.File,  // the correction table and limits for each type of module
}

data Replacing {
  limits: cli.File,       // the correction table and limits for each type of module
  stock: cli.File,        // the modules to choose from
  remeasured: cli.File?,  // new readings for some of the stock
  module: ModuleId?,      // the module to take out, if not the pack's worst
}

data Repairing {
  limits: cli.File,  // the correction table and limits for each type of module
  stock: cli.File,  // the modules to choose from
  remeasured: cli.File?,  // new readings for some of the stock
  modules: List<ModuleId>,  // a module that has to come out, besides the unsafe ones
  max_swaps: SwapCount = repair.default_max_swaps,  // the most swaps allowed
}

// An id just as it was typed. In an argument, the bytes that aren't UTF-8 have been escaped.
data ModuleId { typed: Text }

ModuleId is Shown {
  fn text(self) -> Text { @typed }
}

ModuleId is FromText {
  misfit = "must be UTF-8"

  fn read(text: Str) -> ModuleId? {
    ModuleId { typed: try system.raw_name_bytes(text).into_text() }
  }
}

type SwapCount = Int where it >= 0, "must be at least 0"

Options is cli.Cli { command as "COMMAND" }
Grading is cli.Cli { limits as "--limits FILE" }

Replacing is cli.Cli {
  limits as "--limits FILE",
  stock as "--stock FILE",
  remeasured as "--remeasured FILE",
  module as "--module ID"
}

Repairing is cli.Cli {
  limits as "--limits FILE",
  stock as "--stock FILE",
  remeasured as "--remeasured FILE",
  modules as "--module ID",
  max_swaps as "--max-swaps N"
}

// The files that `replace` and `repair` are given.
data Files { limits: cli.File, pack: cli.File, stock: cli.File, remeasured: cli.File? }

fn Replacing.files(self, pack: cli.File) -> Files {
  Files { limits: @limits, pack, stock: @stock, remeasured: @remeasured }
}

fn Repairing.files(self, pack: cli.File) -> Files {
  Files { limits: @limits, pack, stock: @stock, remeasured: @remeasured }
}

// What those files hold, graded. The stock has any new readings applied.
data Workshop { pack: Batch, stock: Batch, conflicts: List<Conflict> }

data Answer { report: Text, exit_code: u8 }

// The conflicts are printed first, whatever the answer is.
data Outcome { conflicts: List<Conflict>, answer: Answer }

// A file couldn't be read, or what it holds can't be used.
type BadInput { message: Text }

fn not_in_pack(file: cli.File, id: Str) -> BadInput {
  BadInput { message: "{file.text()}: the pack has no module {id}" }
}

fn empty_pack(file: cli.File) -> BadInput {
  BadInput { message: "{file.text()}: the pack is empty" }
}

// An unknown field is refused, since it may be a measurement or a limit that someone relies on.
fn read_json<T: Json + Owned>(file: cli.File) -> T {
  contents = io.read_text(file.path()) catch e { fail BadInput { message: "{e.unquoted()}" } }
  json.decode_strict<T>(contents) catch e {
    line = e.offset.map(offset => ":{scan.position(contents, offset).line}") else ""
    fail BadInput { message: "{file.text()}{line}: {e}" }
  }
}

fn read_and_grade(file: cli.File, types: [ModuleType], limits_file: cli.File) -> Batch {
  // Every module in the file is graded, just as it was read.
  claim if succeeds {
    any read_json<List<Module>>(source) returned listed {
      source == file
        and any batch.grade_all(given, _) returned graded { given == listed and graded == result }
    }
  }

  modules = read_json<List<Module>>(file)
  batch.grade_all(modules, types) catch e {
    at_fault = if e is :repeated_type(_) { limits_file } else { file }
    fail BadInput { message: "{at_fault.text()}: {e}" }
  }
}

fn read_workshop(files: Files) -> Workshop {
  types = read_json<List<ModuleType>>(files.limits)
  pack = read_and_grade(files.pack, types, files.limits)
  stock = read_and_grade(files.stock, types, files.limits)
  new_file = files.remeasured
    else return Workshop { conflicts: conflicts.find(pack, stock, batch.empty), pack, stock }

  remeasured = read_and_grade(new_file, types, files.limits)
  applied = batch.apply_remeasured(stock, remeasured) catch e {
    fail BadInput { message: "{new_file.text()}: {e}" }
  }

  Workshop { conflicts: conflicts.find(pack, stock, remeasured), pack, stock: applied }
}

fn run_grade(file: cli.File, options: Grading) -> Outcome {
  claim before report.grades(graded) {
    any read_and_grade(source, _, _) returned whole { source == file and graded == whole.modules }
  }

  types = read_json<List<ModuleType>>(options.limits)
  graded = read_and_grade(file, types, options.limits)
  Outcome { conflicts: [], answer: Answer { report: report.grades(graded.modules), exit_code: 0 } }
}

fn run_replace(file: cli.File, options: Replacing) -> Outcome {
  // The whole pack is matched with the whole stock, and the whole answer goes into the report.
  claim before matching.find_replacements(whole_pack, _, whole_stock) {
    read_and_grade(file, _, _) returned whole_pack
      and is_whole_stock(whole_stock, options.stock, options.remeasured)
  }

  // Unless one is named, a safe module isn't taken out while either file shows another is unsafe.
  claim before matching.find_replacements(given, at, records) {
    if options.module is none
        and given.modules.any(each => batch.is_unsafe_anywhere(each, records.modules)) {
      given.modules.get(at) is some(removed) and batch.is_unsafe_anywhere(removed, records.modules)
    }
  }

  claim before report.replacements(_, _, _, found) { matching.find_replacements returned found }
  claim if succeeds {
    are_all_conflicts(result.conflicts, file, options.stock, options.remeasured)
  }

  workshop = read_workshop(options.files(file))
  Outcome { conflicts: workshop.conflicts, answer: answer_replace(workshop, file, options) }
}

fn answer_replace(workshop: Workshop, file: cli.File, options: Replacing) -> Answer {
  Workshop { pack, stock, .. } = workshop
  slot = if options.module is some(id) {
    pack.modules.find_where(each => each.key == spelling.key(id.typed))
      else fail not_in_pack(file, id.typed)
  } else {
    matching.find_worst(pack.modules, stock) else fail empty_pack(file)
  }

  matches = matching.find_replacements(pack, slot, stock) catch why {
    return Answer { report: report.blocked(pack, slot, stock, why), exit_code: 1 }
  }

  exit_code: u8 = if matches.offers.is_empty() { 1 } else { 0 }
  Answer { report: report.replacements(pack, slot, stock, matches), exit_code }
}

fn run_repair(file: cli.File, options: Repairing) -> Outcome {
  // The plan is made from both whole files and the options as given, and goes into the report.
  claim before repair.plan(whole_pack, whole_stock, named, max_swaps) {
    read_and_grade(file, _, _) returned whole_pack
      and is_whole_stock(whole_stock, options.stock, options.remeasured)
      and named == options.modules.map(id => id.typed)
      and max_swaps == options.max_swaps
  }

  claim before report.plan(given, records, found) {
    repair.plan(given, records, _, _) returned found
  }

  claim if succeeds {
    are_all_conflicts(result.conflicts, file, options.stock, options.remeasured)
  }

  workshop = read_workshop(options.files(file))
  Outcome { conflicts: workshop.conflicts, answer: answer_repair(workshop, file, options) }
}

fn answer_repair(workshop: Workshop, file: cli.File, options: Repairing) -> Answer {
  Workshop { pack, stock, .. } = workshop
  named_ids = options.modules.map(id => id.typed)
  plan = repair.plan(pack, stock, named_ids, options.max_swaps) catch why {
    text = match why {
      :not_in_pack(id) => fail not_in_pack(file, id)
      :empty_pack => fail empty_pack(file)
      :needs_retest(ids) => report.retests(ids)
      :no_repair(shortage) => report.no_repair(pack, stock, options.max_swaps, shortage)
    }

    return Answer { report: text, exit_code: 1 }
  }

  Answer { report: report.plan(pack, stock, plan), exit_code: 0 }
}

fn run(command: Command) -> Outcome {
  match command {
    :grade(file, options) => run_grade(file, options)
    :replace(file, options) => run_replace(file, options)
    :repair(file, options) => run_repair(file, options)
  }
}

fn main() -> u8 {
  claim if io.with_stdout failed { result == 3 }

  options = cli.read<Options>("battery", reject_repeats: true) catch e { return cli.report(e) }
  outcome = run(options.command) catch e {
    return io.report(2, "battery: {system.unquoted_line(e.message)}")
  }

  io.with_stdout(add => add(report.conflicts(outcome.conflicts) + outcome.answer.report)) catch e {
    return io.report(3, "battery: the report is incomplete: {e}")
  }

  outcome.answer.exit_code
}

// The rest of this file states the rules for the claims above.

// It's all of the stock's file, with all of the new readings applied if there's a file of them.
spec fn is_whole_stock(stock: Batch, file: cli.File, remeasured_file: cli.File?) -> Bool {
  if remeasured_file is some(new_file) {
    any batch.apply_remeasured(earlier, later) returned applied {
      applied == stock
        and read_and_grade(file, _, _) returned earlier
        and read_and_grade(new_file, _, _) returned later
    }
  } else {
    read_and_grade(file, _, _) returned stock
  }
}

// They're all that were found between the whole files.
spec fn are_all_conflicts(
  found: List<Conflict>,
  pack_file: cli.File,
  stock_file: cli.File,
  remeasured_file: cli.File?,
) -> Bool {
  any conflicts.find(listed, earlier, later) returned all {
    all == found
      and read_and_grade(pack_file, _, _) returned listed
      and read_and_grade(stock_file, _, _) returned earlier
      and if remeasured_file is some(new_file) {
        read_and_grade(new_file, _, _) returned later
      } else {
        later.modules.is_empty()
      }
  }
}
