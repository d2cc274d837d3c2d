// Compares what the command prints with the model, in workshops that are drawn at random.

import json
import random
import server/scenarios { CommandResult, run_command, write_file }
import ../bench { Module }
import ../draws {
  draw_module, draw_pack, draw_records, draw_remeasured, draw_spare, draw_stock, draw_workshop,
}
import ../main {
  grade_stock, repair_pack, replace_in_pack, run_remeasured, split_warnings, stock_rows,
  with_no_files, write_workshop,
}
import ../model {
  ModelOffer, model_choices, model_grade, model_offers, model_remeasured, model_state, model_types,
  model_warnings,
}
import ../units { AmpHours, Capacity }

fn offer_columns(offer: ModelOffer) -> Text {
  "{offer.id} {offer.limiting_id} {AmpHours.units(offer.capacity)}"
}

test "what the command prints agrees with the model, in mixed workshops" with scenarios {
  with_no_files(() => {
    var rng = random.new(2), offer_count = 0
    for _ in 0..60 {
      var pack = draw_pack(edit rng, max_size: 3), stock = draw_stock(edit rng, 24)
      for edit module in pack { module.type_name = ["leaf", "zoe"][rng.below(2)] }
      for edit module in stock { module.type_name = ["leaf", "zoe"][rng.below(2)] }
      write_workshop(pack, stock, model_types)

      graded = run_command(grade_stock)
      expect graded.exit_code == 0
      expect stock_rows(graded.stdout)
        == stock.map(each => "{each.id} {each.type_name} {model_grade(each).name}")

      slot = rng.below(pack.size)
      offers = model_offers(pack, slot, stock)
      replaced = run_command("{replace_in_pack} --module P{slot}")
      expect replaced.exit_code == if offers.is_empty() { 1 } else { 0 }
      expect stock_rows(replaced.stdout) == offers.map(offer_columns)
      offer_count += offers.size
    }

    expect offer_count > 50  // Otherwise the two could agree just by refusing everything.
  })
}

test "it agrees with the model when the stock lists the pack's modules too" with scenarios {
  with_no_files(() => {
    var rng = random.new(3), offer_count = 0, unsafe_count = 0
    for _ in 0..100 {
      pack = draw_pack(edit rng, max_size: 3)
      second_records = draw_records(edit rng, pack.map(each => "{each.id}"))
      stock = second_records + draw_stock(edit rng, 8)
      write_workshop(pack, stock, model_types)

      slot = rng.below(pack.size)
      offers = model_offers(pack, slot, stock)
      state = model_state(pack[slot], stock)
      replaced = run_command("{replace_in_pack} --module P{slot}")
      (warnings, rest) = split_warnings(replaced.stdout)
      expect warnings == model_warnings(pack, stock)
      expect rest.lines()[0].contains(", {state}")
      expect replaced.exit_code == if offers.is_empty() { 1 } else { 0 }
      expect stock_rows(replaced.stdout) == offers.map(offer_columns)
      offer_count += offers.size
      if state == "unsafe" { unsafe_count += 1 }

      (_, unnamed) = split_warnings(run_command(replace_in_pack).stdout)
      expect model_choices(pack, stock).any(each => unnamed.starts_with("Replacing {each.id} "))
    }

    expect offer_count > 50 and unsafe_count > 10
  })
}

test "what repair prints agrees with the model" with scenarios {
  with_no_files(() => {
    var rng = random.new(7), codes = List<Int>()
    for _ in 0..200 {
      workshop = draw_workshop(edit rng)
      write_workshop(workshop.pack, workshop.stock, model_types)
      named = workshop.named.map(id => " --module {id}").join("")
      ran = run_command("{repair_pack}{named} --max-swaps {workshop.max_swaps}")
      printed = ran.stdout.lines().map(line => line.words().list().join(" "))
      expect printed == workshop.model_report()
      expect ran.exit_code == if workshop.model_answer() is :plan(_, _) { 0 } else { 1 }
      codes.push(ran.exit_code)
    }

    expect codes.count(code => code == 0) > 50 and codes.count(code => code == 1) > 50
  })
}

test "in any worn pack, the warnings are of just the recycle modules that stay" with scenarios {
  capacities: List<Capacity> = [29.999, 30]  // One is just too low for stationary use.
  with_no_files(() => {
    var rng = random.new(5), warning_count = 0, blocked_count = 0
    for _ in 0..100 {
      var pack = draw_pack(edit rng, max_size: 4), stock = List<Module>()
      for edit module in pack { module.capacity_ah = capacities[rng.below(2)] }
      for each in pack {
        stock.push(Module { ..each, capacity_ah: capacities[rng.below(2)] })
      }

      write_workshop(pack, stock, model_types)

      slot = rng.below(pack.size)
      kept = pack[..slot] + pack[slot + 1..]
      warnings = kept
        .filter(each => model_grade(each) == :recycle)
        .map(each => "Warning: {each.id} would stay in the pack, and it's graded recycle.")
      (first_warnings, printed) =
        split_warnings(run_command("{replace_in_pack} --module P{slot}").stdout)
      expect first_warnings == model_warnings(pack, stock)
      warned = printed.lines().filter(line => line.starts_with("Warning"))
      if printed.contains("Nothing can be offered") {
        expect warned.is_empty()
        blocked_count += warnings.size
      } else {
        expect warned.join("\n") == warnings.join("\n")
        warning_count += warnings.size
      }
    }

    expect warning_count > 20 and blocked_count > 20
  })
}

test "every kind of report begins with just the warnings that the model gives" with scenarios {
  (command, outcomes) = each(
    (replace_in_pack, ["Limited by", "Nothing in stock", "Nothing can be offered"]),
    (repair_pack, ["Limited by", "No repair is possible", "needs a retest"]),
  )

  with_no_files(() => {
    var rng = random.new(10), warned = List<Text>()
    for _ in 0..150 {
      pack = draw_pack(edit rng, max_size: 3)
      var stock = List<Module>(), remeasured = List<Module>()
      for n in 0..8 {
        id = if n < 2 { "P{n}" } else { "S{n}" }
        if rng.below(4) == 0 { continue }
        stock.push(draw_module(edit rng, id))
        if rng.below(3) > 0 { remeasured.push(draw_module(edit rng, id)) }
      }

      rng.shuffle(edit stock)
      write_workshop(pack, stock, model_types)
      (warnings, rest) = split_warnings(run_remeasured(command, remeasured).stdout)
      expect warnings == model_warnings(pack, stock, remeasured)
      if not warnings.is_empty() { warned.push(rest) }
    }

    for outcome in outcomes { expect warned.count(rest => rest.contains(outcome)) >= 3 }
  })
}

test "below its warnings, a report is as if the new records had been pasted into the stock"
    with scenarios {
  command = each(replace_in_pack, repair_pack)
  with_no_files(() => {
    var rng = random.new(9), changed_count = 0
    for _ in 0..60 {
      workshop = draw_workshop(edit rng)
      remeasured = draw_remeasured(edit rng, workshop.stock, draw_spare)
      write_workshop(workshop.pack, workshop.stock, model_types)
      without = run_command(command)
      ran = run_remeasured(command, remeasured)
      (warnings, rest) = split_warnings(ran.stdout)
      expect warnings == model_warnings(workshop.pack, workshop.stock, remeasured)

      write_file("stock", json.encode(model_remeasured(workshop.stock, remeasured)))
      pasted = run_command(command)
      expect CommandResult { ..ran, stdout: rest }
        == CommandResult { ..pasted, stdout: split_warnings(pasted.stdout).1 }
      if pasted != without { changed_count += 1 }
    }

    expect changed_count > 10  // Otherwise the two could agree just by ignoring the new file.
  })
}
