"""What the large tests share: making modules, writing files of them, and running $PROGRAM."""

import json
import os
import subprocess

DEMO = os.path.join(os.path.dirname(__file__), "..", "demo")


def module(name, ah, mohm=1.5, volts=3.85):
    """Returns a module of the demo's type with two equal cells, which needs no correction."""
    cell = {"resistance_mohm": round(mohm, 4), "voltage_v": round(volts, 5)}
    return {"id": name, "type_name": "leaf-24", "cell_count": 2, "temperature_c": 25,
            "capacity_ah": round(ah, 3), "cells": [cell, cell]}


def write_modules(path, modules):
    with open(path, "w") as file:
        json.dump(modules, file)
    return path


def run(arguments, seconds=None):
    """Returns the exit code, and the printed lines with one space between columns."""
    command = [os.environ["PROGRAM"], *arguments, "--limits", os.path.join(DEMO, "limits.json")]
    try:
        ran = subprocess.run(command, stdout=subprocess.PIPE, stderr=subprocess.STDOUT,
                             encoding="utf-8", timeout=seconds)
    except subprocess.TimeoutExpired:
        raise AssertionError(f"{arguments} took over {seconds} s") from None
    return ran.returncode, [" ".join(line.split()) for line in ran.stdout.splitlines()]


def run_on(command, pack, stock, *options, remeasured=None, seconds=None):
    """Runs `replace` or `repair` on these modules."""
    arguments = [command, write_modules("pack.json", pack),
                 "--stock", write_modules("stock.json", stock), *options]
    if remeasured is not None:
        arguments += ["--remeasured", write_modules("remeasured.json", remeasured)]
    return run(arguments, seconds)


def expect(actual, expected):
    if actual != expected:
        raise AssertionError(f"expected {expected}, but got {actual}")
