#!/usr/bin/env python3
"""Times `repair`, on ordinary stocks of 3,000 and on one of 500 that's made up to be hard."""

import json
import os
import random

from workshop import DEMO, expect, module, run_on

FIGURE_TITLES = "Limited by Pack Ah Spread Ah Spread mΩ Spread V"


def bell_stock(rng):
    g = rng.gauss
    return [module(f"S{n}", g(50, 2), g(1.45, 0.15), g(3.85, 0.02)) for n in range(3000)]


def scattered_stock(rng):
    u = rng.uniform
    return [module(f"S{n}", u(45, 57), u(0.6, 2), u(3.78, 3.92)) for n in range(3000)]


def tied_stock(rng):
    return [dict(each, capacity_ah=50) for each in scattered_stock(rng)]


def close_pack(rng, worn_count):
    g = rng.gauss
    pack = [module(f"P{n}", g(50, 0.3), g(1.45, 0.02), g(3.85, 0.003)) for n in range(96)]
    for each in pack[3::16][:worn_count]:
        each["capacity_ah"] = 38
    return pack


def uneven_pack(rng, size):
    u = rng.uniform
    return [module(f"P{n}", u(45, 55), u(1, 2), u(3.8, 3.9)) for n in range(size)]


def unsafe_pack(size):
    return [module(f"P{n}", 50, 1.45, 2) for n in range(size)]


def hard_stock():
    """Each reading has 83 low modules and 83 high ones, and each high one is just too far from one
    more of the low ones. So a great many overlapping sets of them could fill a pack."""
    stock = []
    for side in 0, 1:
        for axis in "mohm", "volts", "ah":
            for step in range(83):
                shift = (step - 141) / 200 + side * 1.0025  # In units of the allowed spread.
                readings = {"ah": 50, "mohm": 1.2, "volts": 3.8}
                readings[axis] += shift * {"ah": 4, "mohm": 0.5, "volts": 0.05}[axis]
                stock.append(module(f"S{len(stock) + 1}", **readings))
    return stock + [module("S499", 50, 1.2, 3.8), module("S500", 50, 1.2, 3.8)]


def repair(pack, stock, max_swaps=6, remeasured=None, seconds=10):
    return run_on("repair", pack, stock, "--max-swaps", str(max_swaps),
                  remeasured=remeasured, seconds=seconds)


def no_repair(max_swaps):
    return f"No repair is possible from this stock (swaps allowed: {max_swaps})."


def expect_swaps(pack, stock, swaps):
    code, lines = repair(pack, stock)
    expect((code, lines[0]), (0, f"Swaps: {len(swaps)}"))
    expect([line.replace(" stationary ", " ") for line in lines if "stationary" in line], swaps)


def test_any_kind_of_pack_and_stock_gets_its_answer_in_time():
    draws = random.Random(3)
    for draw_stock in bell_stock, scattered_stock, tied_stock:
        stock = draw_stock(draws)
        for worn_count in 0, draws.randint(1, 5), 6:
            code, lines = repair(close_pack(draws, worn_count), stock)
            expect((code, lines[0]), (0, f"Swaps: {worn_count}"))

        for size in 6, draws.randint(7, 95), 96:
            code, lines = repair(unsafe_pack(size), stock, max_swaps=96)
            expect((code, lines[0]), (0, f"Swaps: {size}"))

            # One swap fewer than it took has to be refused, and as quickly.
            pack = uneven_pack(draws, size)
            code, lines = repair(pack, stock, max_swaps=96)
            expect(code, 0)
            fewer = int(lines[0].removeprefix("Swaps: ")) - 1
            code, lines = repair(pack, stock, max_swaps=fewer)
            expect((code, lines[0]), (1, no_repair(fewer)))


def test_an_ordinary_stock_gives_the_known_plans():
    with open(os.path.join(DEMO, "pack.json")) as demo_file:
        demo_pack = json.load(demo_file)

    stock = bell_stock(random.Random(1))
    expect_swaps(demo_pack, stock, ["P3 S13"])
    expect_swaps(close_pack(random.Random(2), 0), stock, [])
    expect_swaps(close_pack(random.Random(2), 1), stock, ["P3 S3"])
    expect_swaps(close_pack(random.Random(2), 6), stock,
                 ["P3 S3", "P19 S4", "P35 S7", "P51 S8", "P67 S9", "P83 S10"])


def test_the_hard_stock_gives_the_whole_report():
    stock = hard_stock()
    seconds = 40  # Each takes under a second. This leaves room for a slow and busy machine.

    # Every module is unsafe. Only 83 in stock have over 50 Ah, so the first 96 with 50 Ah go in.
    pack = [module(f"P{n}", 50, 1.2, 2) for n in range(1, 97)]
    expect(repair(pack, stock, 1000000, seconds=seconds), (0, [
        "Swaps: 96", "",
        "Take out State Put in", *(f"P{n} unsafe S{n}" for n in range(1, 97)), "",
        FIGURE_TITLES, "S1 50.000 0.000 0.3525 0.03525"]))

    # The capacities rise by 0.1 Ah, so 41 modules can stay at most, and the last 41 hold the most.
    pack = [module(f"P{n}", 45 + n / 10, 1.2, 3.8) for n in range(1, 97)]
    expect(repair(pack, stock, 54, seconds=seconds), (1, [
        no_repair(54), "",
        "Take out State", *(f"P{n} vehicle" for n in range(1, 56)), "",
        "The rest has 50.6 to 54.6 Ah, 1.2 to 1.2 mΩ and 3.8 to 3.8 V."]))

    # All of the stock is measured again, from last to first, and now suits the last 41.
    remeasured = [module(f"s{n}", 54, 1.2, 3.8) for n in range(500, 0, -1)]
    expect(repair(pack, stock, 55, remeasured, seconds), (0, [
        "Swaps: 55", "",
        "Take out State Put in", *(f"P{n} vehicle s{n}" for n in range(1, 56)), "",
        FIGURE_TITLES, "P56 50.600 4.000 0.0000 0.00000"]))


test_any_kind_of_pack_and_stock_gets_its_answer_in_time()
test_an_ordinary_stock_gives_the_known_plans()
test_the_hard_stock_gives_the_whole_report()
