// Grades a list of modules, such as the shop's stock or a customer's pack, each by its own type.

must not panic

import ./bench { Module }
import ./grading { Graded }
import ./spelling
import ./standards { ModuleType }

// Each of these would mean guessing which limits, or which readings, the technician meant.
pub type Problem =
  | repeated_type(name: Text)
  | repeated_id(id: Text)
  | unknown_type(id: Text, type_name: Text)

Problem is Shown {
  fn text(self) -> Text {
    match self {
      :repeated_type(name) => "the limits list the type {name} more than once"
      :repeated_id(id) => "module {id} is listed more than once"
      :unknown_type(id, type_name) => "module {id} is of type {type_name}, which has no limits"
    }
  }
}

// New readings were given for a module that the stock doesn't list.
pub data NotInStock { id: Text }

NotInStock is Shown {
  fn text(self) -> Text { "the stock has no module {@id}" }
}

// A whole pack or a whole stock. Only this module makes one, so two can't be joined unchecked.
pub type Batch { pub readonly modules: List<Graded>, failed_keys: Set<Text> }
  // A module has only one record, so one that passes can't hide one that fails.
  claim have_distinct_keys(@modules)

  claim every key: Text { @failed_keys.has(key) == has_unsafe_record(@modules, key) }

pub Batch is Equal

pub const empty = batch_of([])

fn batch_of(take modules: List<Graded>) -> Batch {
  proved require have_distinct_keys(modules)

  claim result.modules == old modules

  var failed_keys = Set<Text>()
  for record in modules {
    if record.is_unsafe() { _ = failed_keys.add(record.key) }
  }

  Batch { modules, failed_keys }
}

// Whether this batch has a record of the module that failed on safety. Matching, planning and the
// report all ask this, so that they can't disagree.
pub fn Batch.shows_unsafe(self, module: Graded) -> Bool {
  claim result == has_unsafe_record(@modules, module.key)

  @failed_keys.has(module.key)
}

// The keys of all the modules that it shows to be unsafe, for the library's users.
pub fn Batch.unsafe_keys(self) -> Set<Text> {
  claim every key: Text { result.has(key) == has_unsafe_record(@modules, key) }

  @failed_keys
}

// Returns the modules' grades in the same order.
pub fn grade_all(modules: [Module], types: [ModuleType]) -> Batch fails Problem {
  claim if succeeds { result.modules.size == modules.size }
  claim if succeeds {
    every at, module in modules {
      any each in types {
        each.name == module.type_name and result.modules[at] == grading.grade(module, each)
      }
    }
  }

  // A batch is refused only for a problem that it has, and always if it has one.
  claim succeeds
    == (are_distinct(types.map(each => each.name))
      and are_distinct(modules.map(module => module.id))
      and modules.all(module => types.any(each => each.name == module.type_name)))

  if first_repeat(types.map(each => each.name)) is some(name) { fail :repeated_type(name) }
  if first_repeat(modules.map(module => module.id)) is some(id) { fail :repeated_id(id) }

  var graded = List<Graded>()
  graded.reserve(modules.size)
  for module in modules {
    module_type = types.first_where(each => each.name == module.type_name)
      else fail Problem.unknown_type(module.id, module.type_name)
    graded.push(grading.grade(module, module_type))
  }

  batch_of(graded)
}

// Whether the stock's record of a module is kept, in spite of a new one. A safety failure isn't
// cleared, since a cell that was drained too far reads well again once it's charged.
pub fn outranks(earlier: Graded, later: Graded) -> Bool {
  earlier.is_unsafe() and not later.is_unsafe()
}

// Puts each new record in the place of the stock's record of that module, unless that outranks it.
pub fn apply_remeasured(stock: Batch, remeasured: Batch) -> Batch fails NotInStock {
  // No module is added, dropped or moved.
  claim if succeeds {
    result.modules.size == stock.modules.size
      and every at, earlier in stock.modules { result.modules[at].key == earlier.key }
  }

  // A module that wasn't measured again keeps its record.
  claim if succeeds {
    every at, earlier in stock.modules {
      remeasured.lists(earlier) or result.modules[at] == earlier
    }
  }

  // One that was gets the whole new record, unless that would clear a safety failure.
  claim if succeeds {
    every at, earlier in stock.modules {
      every later in remeasured.modules {
        if later.key == earlier.key {
          would_clear = earlier.failed_safety() and not later.failed_safety()
          result.modules[at] == if would_clear { earlier } else { later }
        }
      }
    }
  }

  // No safety failure, old or new, is hidden from matching and planning.
  claim if succeeds {
    every record in stock.modules + remeasured.modules {
      if record.failed_safety() { has_unsafe_record(result.modules, record.key) }
    }
  }

  // New readings are refused just if the stock doesn't list one, and the first of those is named.
  claim succeeds == remeasured.modules.all(each => stock.lists(each))
  claim if fails NotInStock(stray) {
    remeasured.modules.first_where(each => not stock.lists(each)) is some(first)
      and first.module.id == stray.id
  }

  listed = Set.of(stock.modules.map(each => each.key))
  if remeasured.modules.first_where(each => not listed.has(each.key)) is some(stray) {
    fail NotInStock { id: stray.module.id }
  }

  by_key = Map.of(remeasured.modules, each => (each.key, each))
  modules = stock.modules.map(earlier => {
    later = by_key.get(earlier.key) else return earlier
    if outranks(earlier, later) { earlier } else { later }
  })

  batch_of(modules)
}

fn first_repeat(names: [Text]) -> Text? {
  claim (result is none) == are_distinct(names)
  claim if result is some(name) {
    any at in 0..names.size {
      names[at] == name and has_key(names[..at], spelling.key(name))
    }
  }

  var seen = Set<Text>()
  seen.reserve(names.size)
  for at, name in names {
    invariant every each: Text { seen.has(each) == has_key(names[..at], each) }

    if not seen.add(spelling.key(name)) { return name }
  }

  none
}

// The rest of this file states the rules for the claims here, and for those in other modules.

pub spec fn has_unsafe_record(records: [Graded], key: Text) -> Bool {
  records.any(record => record.key == key and record.failed_safety())
}

// The module of a pack failed on safety, by its own record or by the stock's.
pub spec fn is_unsafe_anywhere(graded: Graded, stock: [Graded]) -> Bool {
  graded.failed_safety() or has_unsafe_record(stock, graded.key)
}

spec fn have_distinct_keys(records: [Graded]) -> Bool {
  every i, a in records {
    every j, b in records { i == j or a.key != b.key }
  }
}

pub spec fn Batch.lists(self, other: Graded) -> Bool { @modules.any(each => each.key == other.key) }

spec fn are_distinct(names: [Text]) -> Bool {
  every j in 0..names.size {
    every i in 0..j { spelling.key(names[i]) != spelling.key(names[j]) }
  }
}

spec fn has_key(names: [Text], key: Text) -> Bool { names.any(name => spelling.key(name) == key) }
