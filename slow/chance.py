#!/usr/bin/env python3
# Gives random digits to the built program, $PROGRAM, and expects under one in 10,000 to get a
# formula or a near miss. It takes about a quarter of an hour on four cores.
import os
import random
import subprocess
from concurrent.futures import ThreadPoolExecutor
from decimal import Decimal

random.seed(1)


def random_input(exponents, given, is_past_last_digit):
    digits = random.choice([random.randint(6, 16), random.randint(8, 30), random.randint(20, 70)])
    exponent = random.choice(exponents)
    if not is_past_last_digit:
        exponent = min(exponent, digits - 1) - digits
    x = Decimal(f"{random.randrange(10 ** (digits - 1), 10**digits)}e{exponent}")
    line = f"x = {x:e}" if is_past_last_digit else f"x = {x:f}"
    return random.choice([[], [], ["--withhold", "1"]]), "\n".join([line, *given.split()])


def is_reported(case):
    options, text = case
    command = [os.environ["PROGRAM"], "identify", *options]
    done = subprocess.run(command, input=text, text=True, capture_output=True)
    assert done.stderr == "", (case, done.stderr)
    return not done.stdout.startswith("No formula found")


def check(count, exponents, given="", is_past_last_digit=False):
    cases = [random_input(exponents, given, is_past_last_digit) for _ in range(count)]
    with ThreadPoolExecutor(4) as pool:
        reported = list(filter(None, pool.map(lambda case: is_reported(case) and case, cases)))
    print(f"{given or 'the standard list'}: {len(reported)} of {count}", reported)
    assert len(reported) * 10_000 < count


check(30_000, [0] * 80 + list(range(-40, 40)))
check(30_000, range(-40, 2), "zeta99")
check(30_000, range(-40, 2), "pi pi*zeta70 ln2 ln4")
check(30_000, range(40), "pi ln2 zeta99", is_past_last_digit=True)
check(1_000, range(40), is_past_last_digit=True)
