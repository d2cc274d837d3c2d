// Finds the modules whose records disagree. Only one record is used, so the technician is told.

must not panic

import ./batch { Batch }
import ./bench { Name }
import ./grading { Grade, Graded }

// An id is spelled as in the stock record that's used.
pub type Conflict =
  | unsafe_by_new_readings(id: Name)  // The stock's own record doesn't show the failure.
  | new_readings_ignored(id: Name)  // They would have cleared a safety failure.
  | grades_differ(id: Name, in_pack: Grade, in_stock: Grade)  // Neither record is unsafe.

// `stock` is as it was before the new readings were applied. The conflicts are in its order.
pub fn find(pack: Batch, stock: Batch, remeasured: Batch) -> List<Conflict> {
  // Every conflict is found, and nothing else.
  claim every conflict: Conflict {
    result.has(conflict) == applies(conflict, pack, stock, remeasured)
  }

  in_pack = Map.of(pack.modules, each => (each.key, each))
  measured_again = Map.of(remeasured.modules, each => (each.key, each))
  prove every key, record in in_pack { record.key == key and pack.modules.has(record) }
  prove every key, record in measured_again { record.key == key and remeasured.modules.has(record) }
  stock.modules.filter_map(earlier => {
    latest = measured_again.get(earlier.key) else earlier
    if batch.outranks(earlier, latest) {
      Conflict.new_readings_ignored(earlier.module.id)
    } else if latest.is_unsafe() and not earlier.is_unsafe() {
      Conflict.unsafe_by_new_readings(latest.module.id)
    } else {
      compare_grades(try in_pack.get(latest.key), latest)
    }
  })
}

fn compare_grades(in_pack: Graded, in_stock: Graded) -> Conflict? {
  if in_pack.grade == in_stock.grade or in_pack.is_unsafe() or in_stock.is_unsafe() { return none }
  :grades_differ(in_stock.module.id, in_pack.grade, in_stock.grade)
}

// The rest of this file states the rules for the claim above.

spec fn applies(conflict: Conflict, pack: Batch, stock: Batch, remeasured: Batch) -> Bool {
  match conflict {
    :unsafe_by_new_readings(id) => fails_only_in(remeasured, stock, id)
    :new_readings_ignored(id) => fails_only_in(stock, remeasured, id)
    :grades_differ(id, in_pack, in_stock) => in_pack != in_stock and any earlier in stock.modules {
      ends_up_as(earlier, remeasured, id, in_stock)
        and pack.modules.any(each => each.key == earlier.key and earns(each, in_pack))
    }
  }
}

// After any new readings, the module has this id and grade, and no record of it is unsafe.
spec fn ends_up_as(earlier: Graded, remeasured: Batch, id: Name, grade: Grade) -> Bool {
  not earlier.failed_safety()
    and if remeasured.lists(earlier) {
      any later in remeasured.modules {
        later.key == earlier.key and later.module.id == id and earns(later, grade)
      }
    } else {
      earlier.module.id == id and earlier.grade == grade
    }
}

spec fn earns(record: Graded, grade: Grade) -> Bool {
  record.grade == grade and not record.failed_safety()
}

// Both batches list the module, and only the first, which spells its id this way, shows it unsafe.
spec fn fails_only_in(first: Batch, second: Batch, id: Name) -> Bool {
  any failed in first.modules {
    failed.module.id == id
      and failed.failed_safety()
      and second.modules.any(other => other.key == failed.key and not other.failed_safety())
  }
}
