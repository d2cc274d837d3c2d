import ./bench { Module }
import ./samples { cell, leaf, leaf_module }

fn spread_of(modules: [Module]) -> Spread {
  measure(modules.map(each => grading.grade(each, leaf)))
}

test "the spread is from the lowest reading to the highest, wherever they are" {
  pack = [
    leaf_module(capacity_ah: 50, resistance_mohm: 1.4, voltage_v: 3.81),
    leaf_module(capacity_ah: 47, resistance_mohm: 1.2, voltage_v: 3.83),
    leaf_module(capacity_ah: 52, resistance_mohm: 1.1, voltage_v: 3.8),
  ]

  expect spread_of(pack) == Spread { capacity_ah: 5, resistance_mohm: 0.3, voltage_v: 0.03 }
}

test "cells in the same module count too" {
  module = Module { ..leaf_module(), cells: [cell(1, 3.8), cell(1.2, 3.79)] }
  expect spread_of([module]) == Spread { capacity_ah: 0, resistance_mohm: 0.2, voltage_v: 0.01 }
}

test "modules that were measured at different temperatures are compared after correction" {
  cold = leaf_module(capacity_ah: 40, resistance_mohm: 3, temperature_c: 0)
  expect spread_of([cold, leaf_module()]) == spread_of([])
  expect spread_of([]) == Spread { capacity_ah: 0, resistance_mohm: 0, voltage_v: 0 }
}

test "the extremes are of the corrected readings, in whichever module and cell they are" {
  cold = Module {
    ..leaf_module("A", 40),
    temperature_c: 0,
    cells: [cell(2.2, 3.8), cell(2.4, 3.83)],
  }

  warm = Module { ..leaf_module("B", 47), cells: [cell(1.3, 3.81), cell(1.15, 3.79)] }
  expect extremes([cold, warm].map(each => grading.grade(each, leaf))) == Extremes {
    lowest: Readings { capacity_ah: 47, resistance_mohm: 1.1, voltage_v: 3.79 },
    highest: Readings { capacity_ah: 50, resistance_mohm: 1.3, voltage_v: 3.83 },
  }

  expect extremes([]) is none
}
