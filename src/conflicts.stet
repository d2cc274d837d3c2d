// Finds the modules whose records disagree. Only one record is used, so the technician is told.

must not panic

import ./batch { Batch }
import ./bench { Name }

// An id is spelled as in the stock record that's used.
pub type Conflict =
  | unsafe_by_new_readings(id: Name)  // The stock's own record doesn't show the failure.
  | new_readings_ignored(id: Name)    // They would have cleared a safety failure.

// `stock` is as it was before the new readings were applied. The conflicts are in its order.
pub fn find(stock: Batch, remeasured: Batch) -> List<Conflict> {
  // Every conflict is found, and nothing else.
  claim every conflict: Conflict { result.has(conflict) == applies(conflict, stock, remeasured) }

  by_key = Map.of(remeasured.modules, each => (each.key, each))
  stock.modules.filter_map(earlier => {
    later = try by_key.get(earlier.key)
    if earlier.is_unsafe() == later.is_unsafe() { return none }
    if later.is_unsafe() {
      Conflict.unsafe_by_new_readings(later.module.id)
    } else {
      Conflict.new_readings_ignored(earlier.module.id)
    }
  })
}

// The rest of this file states the rules for the claim above.

spec fn applies(conflict: Conflict, stock: Batch, remeasured: Batch) -> Bool {
  match conflict {
    :unsafe_by_new_readings(id) => fails_only_in(remeasured, stock, id)
    :new_readings_ignored(id) => fails_only_in(stock, remeasured, id)
  }
}

// Both batches list the module, and only the first, which spells its id this way, shows it unsafe.
spec fn fails_only_in(first: Batch, second: Batch, id: Name) -> Bool {
  any failed in first.modules {
    failed.module.id == id
      and failed.failed_safety()
      and second.modules.any(other => other.key == failed.key and not other.failed_safety())
  }
}
