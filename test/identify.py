#!/usr/bin/env python3
# Runs the built program, $PROGRAM, on numbers that are made of the built-in constants, and prints
# its times. The constants are worked out here by other formulas than the program's.
import functools
import itertools
import math
import os
import random
import re
import subprocess
import sys
import time
from decimal import Decimal, getcontext

sys.set_int_max_str_digits(0)
getcontext().prec = 2040
random.seed(1)

STANDARD = """1 sqrt2 sqrt3 sqrt5 e gamma pi pi*sqrt2 pi*sqrt3 1/pi ln2 ln3 pi^2 pi*ln2 ln2^2 catalan
    zeta3 pi^3 pi^2*ln2 pi*catalan ln2^3 pi^4 zeta5""".split()


def even_bernoulli_numbers(count):
    tangent = [math.factorial(k) for k in range(count)]
    for k in range(1, count):
        for j in range(k, count):
            tangent[j] = (j - k) * tangent[j - 1] + (j - k + 2) * tangent[j]
    return [Decimal((-1) ** (k - 1) * 2 * k * t) / (16**k - 4**k) for k, t in enumerate(tangent, 1)]


BERNOULLI = even_bernoulli_numbers(700)


def hurwitz(s, start):
    """Sums 1/(start + k)^s by the Euler-Maclaurin formula, without the pole if s is 1."""
    end = Decimal(start) + 3000
    value = sum(1 / (end - k) ** s for k in range(1, 3001)) + end**-s / 2
    value += -end.ln() if s == 1 else end ** (1 - s) / (s - 1)
    factor = s * end ** (-s - 1) / 2
    for k, bernoulli in enumerate(BERNOULLI, 1):
        value += bernoulli * factor
        factor = factor * ((s + 2 * k - 1) * (s + 2 * k)) / ((2 * k + 1) * (2 * k + 2) * end * end)
    return value


@functools.cache
def constant(name):
    kind, n = re.fullmatch(r"([a-z]*)(\d*)", name).groups()
    return {
        "": lambda: Decimal(1),
        "pi": lambda: (6 * hurwitz(2, 1)).sqrt(),
        "e": lambda: Decimal(1).exp(),
        "gamma": lambda: hurwitz(1, 1),
        "catalan": lambda: (hurwitz(2, "0.25") - hurwitz(2, "0.75")) / 16,
        "ln": lambda: Decimal(n).ln(),
        "sqrt": lambda: Decimal(n).sqrt(),
        "zeta": lambda: hurwitz(int(n), 1),
    }[kind]()


@functools.cache
def value_of(product):
    factors = re.findall(r"([*/])(\w+)(?:\^(\d+))?", "*" + product)
    return math.prod(
        constant(name) ** (int(power or 1) * (1 if operator == "*" else -1))
        for operator, name, power in factors
    )


def identify(text):
    done = subprocess.run(
        [os.environ["PROGRAM"], "identify"], input=text, text=True, capture_output=True, timeout=60
    )
    assert done.stderr == "", done.stderr
    return done.returncode, done.stdout.splitlines()[0]


def formula(terms, denominator):
    common = math.gcd(denominator, *terms.values())
    words = []
    for name, coefficient in terms.items():
        size = abs(coefficient) // common
        term = str(size) if name == "1" else name if size == 1 else f"{size}*{name}"
        words += ["-" if coefficient < 0 else "+", term]
    top = words[0].strip("+") + " ".join(words[1:])
    if denominator == common:
        return f"x = {top}"
    return f"x = {top if len(terms) == 1 else f'({top})'}/{denominator // common}"


def check(terms, denominator, digits, given=()):
    """Expects the formula, and then a near miss once a withheld digit is wrong."""
    terms = {name: coefficient for name, coefficient in terms.items() if coefficient}
    x = sum(coefficient * value_of(name) for name, coefficient in terms.items()) / denominator
    places = digits - 1 - x.adjusted()
    written = f"{x:.{places}f}"
    found = identify("\n".join([f"x = {written}", *given]))
    assert found == (0, formula(terms, denominator)), (written, found)

    wrong = written[:-2] + str((int(written[-2]) + 5) % 10) + written[-1]
    found = identify("\n".join([f"x = {wrong}", *given]))
    assert found == (1, f"No relation confirmed for x, {', '.join(terms)}."), (wrong, found)


for name in STANDARD:
    value_of(name)

for digits, top in [(200, 10**4), (2000, 10**44)]:
    start = time.perf_counter()
    check({name: random.randrange(-top, top) for name in STANDARD}, random.randrange(1, top), digits)
    assert identify(f"0.{random.randrange(10**digits)}") == (1, "No formula found for x1.")
    print(f"three runs at {digits} digits: {(time.perf_counter() - start) * 1000:.0f} ms")

for product in ["ln999999", "ln524289", "sqrt999999", "zeta2", "zeta99", "gamma^99/catalan^99*e^99"]:
    check({product: 3}, 7, 2000, given=[product])

# 24 digits are enough for every pair, even where the terms cancel as far as they can.
for a, b in itertools.combinations(STANDARD[1:], 2):
    check({name: random.randint(-99, 99) for name in ["1", a, b]}, random.randint(1, 99), 24)
    u, v = float(value_of(a)), float(value_of(b))
    sums = [(p * u + q * v, p, q) for p in range(1, 100) for q in range(-99, 100)]
    _, whole, p, q = min((abs(s - round(s)), round(s), p, q) for s, p, q in sums if abs(s) < 99)
    check({"1": -whole, a: p, b: q}, random.choice([1, 97]), 24)

# Only the primes' logarithms aren't combinations of earlier ones.
logarithms = [f"ln{k}" for k in range(2, 102)]
assert identify("\n".join(["x = ln9999", *logarithms])) == (0, "x = 2*ln3 + ln11 + ln101")
check({"1": 5, "ln2": -31, "ln97": 77}, 12, 24, given=logarithms)
