#!/usr/bin/env python3
# Runs the built program, $PROGRAM, on relations at the very edge of the digits, with one withheld
# digit wrong. The full search reports each as a near miss, so a shortcut mustn't pass it over.
import os
import random
import subprocess


def edge_input(count, seed):
    rng = random.Random(1000 * seed + count)
    places = rng.randrange(max(40, 4 * count), max(120, 9 * count))
    spare_digits = rng.uniform(4 - 0.2 * count, 8 - 0.05 * count)
    size = 10 ** ((places - places // 5 - spare_digits) / count) / count**0.5
    coefficients = [int(rng.uniform(-1.7, 1.7) * size) or 1 for _ in range(count)]
    coefficients.sort(key=abs)
    values = [rng.randrange(10 ** (places + 9), 10 ** (places + 10)) for _ in range(count - 1)]
    values.append(-sum(c * value for c, value in zip(coefficients, values)) // coefficients[-1])
    values = [abs(value) // 10**10 for value in values]
    values[-1] += 10 ** rng.randrange(3, places // 5)
    return "".join(f"{value // 10**places}.{value % 10**places:0{places}}\n" for value in values)


def is_reported(program, count, seed):
    text = edge_input(count, seed)
    done = subprocess.run([program, "linear"], input=text, text=True, capture_output=True)
    return "the withheld digits refute it" in done.stdout


# These are seeds for each count of numbers. With 22, the candidate only just raises the bound's
# last entry. With more, it takes deep insertions to bring it out.
SEEDS = {22: [10, 12, 13, 14, 17, 20], 42: [174, 277, 278, 496, 519], 46: [16], 48: [52, 293, 392]}

cases = [(count, seed) for count, seeds in SEEDS.items() for seed in seeds]
lost = [case for case in cases if not is_reported(os.environ["PROGRAM"], *case)]
assert not lost, f"these near misses weren't reported: {lost}"
