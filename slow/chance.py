#!/usr/bin/env python3
# Gives random digits to the built program, $PROGRAM, and expects under one in 10,000 to get a
# formula, a relation or a near miss. It takes about a quarter of an hour on four cores.
import os
import random
import subprocess
from concurrent.futures import ThreadPoolExecutor
from decimal import Decimal, getcontext

random.seed(1)


def random_input(exponents, given, is_past_last_digit):
    digits = random.choice([random.randint(6, 16), random.randint(8, 30), random.randint(20, 70)])
    exponent = random.choice(exponents)
    if not is_past_last_digit:
        exponent = min(exponent, digits - 1) - digits
    x = Decimal(f"{random.randrange(10 ** (digits - 1), 10**digits)}e{exponent}")
    line = f"x = {x:e}" if is_past_last_digit else f"x = {x:f}"
    return random.choice([[], [], ["--withhold", "1"]]), "\n".join([line, *given.split()])


def is_reported(command, case):
    options, text = case
    arguments = [os.environ["PROGRAM"], command, *options]
    done = subprocess.run(arguments, input=text, text=True, capture_output=True)
    assert done.stderr == "", (case, done.stderr)
    return done.returncode == 0 or "No relation confirmed" in done.stdout


def expect_rare(title, command, cases):
    with ThreadPoolExecutor(4) as pool:
        verdicts = pool.map(lambda case: is_reported(command, case), cases)
    reported = [case for case, verdict in zip(cases, verdicts) if verdict]
    print(f"{title}: {len(reported)} of {len(cases)}", reported)
    assert len(reported) * 10_000 < len(cases)


def check(count, exponents, given="", is_past_last_digit=False):
    cases = [random_input(exponents, given, is_past_last_digit) for _ in range(count)]
    expect_rare(given or "the standard list", "identify", cases)


def beside_gap(shape):
    """Returns a few random digits of about the size of a gap, and numbers that have that gap."""
    zeros, digits = random.randint(3, 25), random.randint(4, 14)
    last = zeros + digits + random.choice([0, 0, 1, 2, 6])
    x = Decimal(random.randrange(10 ** (digits - 1), 10**digits)).scaleb(-last)
    a, b, gap = (Decimal(random.randrange(10**89, 10**90)).scaleb(-90) for _ in range(3))
    near = a + gap.scaleb(-zeros)
    short, others = {
        "a pair": (x, [a, near]),
        "a combination": (x, [a, b, near + 2 * a - 5 * b]),
        "three close numbers": (a + x, [a, near]),
        "two pairs": (b + x, [a, near, b]),
        "zetas": (x, []),
    }[shape]

    # Now and then, x is the gap in all its searched digits. Two numbers then agree from their first
    # digit on, and are rightly a near miss with or without the third.
    if short != x and abs(short - near) < Decimal(20).scaleb(-last):
        return beside_gap(shape)

    zetas = [f"zeta{int(zeros * 3.3) + k}" for k in range(random.randint(1, 8))]
    lines = [f"{short:.{last}f}", *([f"{other:.90f}" for other in others] or ["1", *zetas])]

    # If all of x were withheld, two close numbers would rightly be a near miss.
    options = ["--withhold", "1"] if short != x or random.randrange(2) else []
    return options, "\n".join(lines)


getcontext().prec = 120


check(30_000, [0] * 80 + list(range(-40, 40)))
check(30_000, range(-40, 2), "zeta99")
check(30_000, range(-40, 2), "pi pi*zeta70 ln2 ln4")
check(30_000, range(40), "pi ln2 zeta99", is_past_last_digit=True)
check(1_000, range(40), is_past_last_digit=True)

for shape in ["a pair", "a combination", "three close numbers", "two pairs", "zetas"]:
    expect_rare(shape, "linear", [beside_gap(shape) for _ in range(30_000)])
