#!/usr/bin/env python3
"""Plans repairs from a stock of 3,000, each within the 10 s that it may take."""

import json
import os
import random
import subprocess
import sys

DEMO = os.path.join(os.path.dirname(__file__), "..", "demo")


def module(name, ah, mohm, volts):
    cell = {"resistance_mohm": round(mohm, 4), "voltage_v": round(volts, 5)}
    return {"id": name, "type_name": "leaf-24", "cell_count": 2, "temperature_c": 25,
            "capacity_ah": round(ah, 3), "cells": [cell, cell]}


def bell_stock(rng):
    g = rng.gauss
    return [module(f"S{n}", g(50, 2), g(1.45, 0.15), g(3.85, 0.02)) for n in range(3000)]


def scattered_stock(rng):
    u = rng.uniform
    return [module(f"S{n}", u(45, 57), u(0.6, 2), u(3.78, 3.92)) for n in range(3000)]


def tied_stock(rng):
    return [dict(each, capacity_ah=50) for each in scattered_stock(rng)]


def close_pack(rng, worn_count):
    g = rng.gauss
    pack = [module(f"P{n}", g(50, 0.3), g(1.45, 0.02), g(3.85, 0.003)) for n in range(96)]
    for each in pack[3::16][:worn_count]:
        each["capacity_ah"] = 38
    return pack


def uneven_pack(rng, size):
    u = rng.uniform
    return [module(f"P{n}", u(45, 55), u(1, 2), u(3.8, 3.9)) for n in range(size)]


def unsafe_pack(size):
    return [module(f"P{n}", 50, 1.45, 2) for n in range(size)]


def repair(pack, stock, max_swaps=6):
    """Returns the exit code, and the report's lines with one space between columns."""
    for name, modules in ("pack.json", pack), ("stock.json", stock):
        with open(name, "w") as file:
            json.dump(modules, file)

    command = [os.environ["PROGRAM"], "repair", "pack.json", "--stock", "stock.json",
               "--limits", os.path.join(DEMO, "limits.json"), "--max-swaps", str(max_swaps)]
    try:
        ran = subprocess.run(command, stdout=subprocess.PIPE, encoding="utf-8", timeout=10)
    except subprocess.TimeoutExpired:
        sys.exit(f"a pack of {len(pack)} took over 10 s")
    return ran.returncode, [" ".join(line.split()) for line in ran.stdout.splitlines()]


def expect(actual, expected):
    if actual != expected:
        sys.exit(f"expected {expected}, but got {actual}")


def expect_swaps(pack, stock, swaps):
    code, lines = repair(pack, stock)
    expect((code, lines[0]), (0, f"Swaps: {len(swaps)}"))
    expect([line.replace(" stationary ", " ") for line in lines if "stationary" in line], swaps)


# Any kind of pack gets its answer in time, from any kind of stock.
draws = random.Random(3)
for draw_stock in bell_stock, scattered_stock, tied_stock:
    stock = draw_stock(draws)
    for worn_count in 0, draws.randint(1, 5), 6:
        code, lines = repair(close_pack(draws, worn_count), stock)
        expect((code, lines[0]), (0, f"Swaps: {worn_count}"))

    for size in 6, draws.randint(7, 95), 96:
        code, lines = repair(unsafe_pack(size), stock, max_swaps=96)
        expect((code, lines[0]), (0, f"Swaps: {size}"))

        # One swap fewer than it took has to be refused, and as quickly.
        pack = uneven_pack(draws, size)
        code, lines = repair(pack, stock, max_swaps=96)
        expect(code, 0)
        fewer = int(lines[0].removeprefix("Swaps: ")) - 1
        code, lines = repair(pack, stock, max_swaps=fewer)
        expect((code, lines[0]),
               (1, f"No repair is possible from this stock (swaps allowed: {fewer})."))

with open(os.path.join(DEMO, "pack.json")) as demo_file:
    demo_pack = json.load(demo_file)

# This is the first review's stock.
review_stock = bell_stock(random.Random(1))
expect_swaps(demo_pack, review_stock, ["P3 S13"])
expect_swaps(close_pack(random.Random(2), 0), review_stock, [])
expect_swaps(close_pack(random.Random(2), 1), review_stock, ["P3 S3"])
expect_swaps(close_pack(random.Random(2), 6), review_stock,
             ["P3 S3", "P19 S4", "P35 S7", "P51 S8", "P67 S9", "P83 S10"])
