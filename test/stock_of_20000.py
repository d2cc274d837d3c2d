#!/usr/bin/env python3
"""Gives each command a stock of 20,000 modules, far more than a shop holds."""

import re

from workshop import expect, module, run, run_on, write_modules

STOCK = [module(f"S{n}", 20 + n % 40) for n in range(20000)]  # 500 each of 20 to 59 Ah.
PACK = [module(f"P{n}", 49 + n % 3) for n in range(48)]


def count(pattern, lines):
    return sum(1 for line in lines if re.search(pattern, line))


def test_every_module_is_graded():
    code, lines = run(["grade", write_modules("stock.json", STOCK)])
    expect(code, 0)
    expect(count("leaf-24 vehicle", lines), 7500)
    expect(count("leaf-24 stationary", lines), 7500)
    expect(count("leaf-24 recycle", lines), 5000)


def test_every_module_is_offered_or_given_a_reason():
    # The pack has 49 to 51 Ah, so a spread of 4 Ah allows 47 to 53.
    code, lines = run_on("replace", PACK, STOCK)
    expect(code, 0)
    expect(count(r"^S\d+ ", lines), 3500)
    expect(count(r"^S\d+: ", lines), 16500)


def test_every_new_reading_is_used():
    remeasured = [module(f"s{n}", 50) for n in range(20000)]
    code, lines = run_on("replace", PACK, STOCK, remeasured=remeasured)
    expect((code, count(r"^s\d+ ", lines)), (0, 20000))


def test_every_new_safety_failure_gets_its_warning():
    drained = [module(f"s{n}", 50, volts=2.1) for n in range(20000)]
    for command, expected_code in ("replace", 1), ("repair", 0):
        code, lines = run_on(command, PACK, STOCK, remeasured=drained)
        expect(code, expected_code)
        expect(count("^Warning: s.* is unsafe by its new readings", lines), 20000)


def test_a_repeated_id_is_found_at_the_far_end():
    repeated = STOCK[:-1] + [dict(STOCK[-1], id="S19998")]
    expect(run(["grade", write_modules("stock.json", repeated)]),
           (2, ["battery: stock.json: module S19998 is listed more than once"]))


test_every_module_is_graded()
test_every_module_is_offered_or_given_a_reason()
test_every_new_reading_is_used()
test_every_new_safety_failure_gets_its_warning()
test_a_repeated_id_is_found_at_the_far_end()
