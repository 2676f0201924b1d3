#!/usr/bin/env python3
# Runs the built program on large jobs, over a real socket, and checks what it printed against the stock.
import collections
import json
import os
import pathlib
import random
import re
import subprocess
import sys
import time

sys.dont_write_bytecode = True
sys.path.insert(0, str(pathlib.Path(__file__).resolve().parent.parent / "demo"))
import serve


def serials(first, last):
    return {"series": "J", "first": first, "last": last}


def pieces(part, quantity=1):
    return {"part": part, "quantity": quantity}


def item(sku, in_stock, contents, price=1000):
    return {"sku": sku, "name": "Item", "price": price, "in_stock": in_stock, "contents": contents}


def repair(number, parts, serial=1):
    return {"name": f"r{number}", "chassis": f"J-{serial}", "parts": parts}


def replacement(old, new, companions=(), within=serials(1, 100), two_way=False):
    return {"old": old, "new": new, "range": within, "companions": list(companions), "two_way": two_way}


def run(title, replacements, items, repairs):
    """Returns how many repairs have each status."""
    parts = {entry[side] for entry in replacements for side in ("old", "new")}
    parts |= {wanted["part"] for each in repairs for wanted in each["parts"]}
    pages = [{"part": part, "name": "Part", "fits": [serials(1, 100)]} for part in parts]
    url = serve.start({"assemblies": [], "parts": pages, "replacements": replacements, "items": items}, 0)

    began = time.monotonic()
    done = subprocess.run(
        [os.environ["PROGRAM"], "-"], input=json.dumps({"repairs": repairs}), capture_output=True, encoding="utf-8",
        env={**os.environ, "CATALOG_URL": url, "DISTRIBUTOR_URL": url}, timeout=300)
    statuses = collections.Counter(re.findall(r"^([A-Z ]+): ", done.stdout, re.M))
    print(f"{title}: {dict(statuses)} in {time.monotonic() - began:.1f} s")
    assert statuses.total() == len(repairs), done.stderr
    assert done.returncode == (0 if statuses["READY"] == len(repairs) else 1)

    promised = collections.Counter()
    for units, sku in re.findall(r"^    (\d+) × (\S+) Item \(", done.stdout, re.M):
        promised[sku] += int(units)
    assert len(promised) > 0 and all(promised[each["sku"]] <= each["in_stock"] for each in items)
    return statuses


def workshop(seed, repair_count, section_count, most_in_stock):
    """A section has ten parts of five generations each, and some hardware and kits. A repair is in one section."""
    rng = random.Random(seed)
    replacements, items = [], []
    for section in range(section_count):
        hardware = [f"H{section}-{n}" for n in range(5)]
        chains = [[f"P{section}-{n}-{age}" for age in range(5)] for n in range(10)]
        for part in hardware:
            replacements.append(replacement(part, part + "N"))
            for sku in (part, part + "N"):
                items.append(item(sku, rng.randint(0, 4 * most_in_stock), [pieces(sku, rng.choice([1, 4, 10]))]))
        for chain in chains:
            for old, new in zip(chain, chain[1:]):
                companions = [pieces(part, rng.randint(1, 4)) for part in rng.sample(hardware, rng.choice([0, 0, 1, 2]))]
                within = serials(rng.choice([1, 1, 1, 30]), 100)
                replacements.append(replacement(old, new, companions, within, rng.random() < 0.2))
            for part in rng.sample(chain, 3):
                items.append(item(part, rng.randint(0, most_in_stock), [pieces(part)], rng.randint(500, 2000)))
        for kit in range(3):
            contents = [pieces(rng.choice(chain), rng.randint(1, 2)) for chain in rng.sample(chains, 4)]
            items.append(item(f"K{section}-{kit}", rng.randint(0, most_in_stock), contents + [pieces(hardware[kit], 4)], 4000))

    repairs = []
    for number in range(repair_count):
        section = rng.randrange(section_count)
        parts = [pieces(f"P{section}-{n}-0", rng.randint(1, 2)) for n in rng.sample(range(10), rng.randint(2, 8))]
        repairs.append(repair(number, parts, rng.randint(1, 100)))
    return replacements, items, repairs


def fleet(size, each_in_stock):
    """Every vehicle needs the same twenty parts. The last has six substitutes, which run out."""
    replacements = [replacement(f"P{n}", f"P{n}-{age}") for n in range(20) for age in range(6)]
    items = [item(entry["new"], each_in_stock if entry["old"] == "P19" else size, [pieces(entry["new"])])
             for entry in replacements]
    return replacements, items, [repair(number, [pieces(f"P{n}") for n in range(20)]) for number in range(size)]


def largest_numbers():
    """A chain of 100 steps, with the largest quantities, stock and prices."""
    replacements = [replacement(f"P{n}", f"P{n + 1}", [pieces("X", 10_000)] if n == 0 else []) for n in range(100)]
    items = [item("P100", 1_000_000, [pieces("P100")], 10**9), item("X", 1_000_000, [pieces("X", 10_000)], 10**9)]
    return replacements, items, [repair(number, [pieces("P0", 10_000)]) for number in range(101)]


assert run("a busy workshop", *workshop(1, 60, 10, 4))["UNDECIDED"] == 0
assert run("a crowded workshop", *workshop(1, 100, 5, 6))["UNDECIDED"] == 0
assert run("a thousand repairs", *workshop(4, 1000, 100, 6))["UNDECIDED"] < 10
assert run("a fleet", *fleet(60, 8)) == {"READY": 48, "NOT READY": 12}
assert run("the largest numbers", *largest_numbers()) == {"READY": 100, "NOT READY": 1}
