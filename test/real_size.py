#!/usr/bin/env python3
# Runs the built program, $PROGRAM, at the spec's 200 places and well beyond. Every answer is
# compared with one that's known in advance.
import math
import os
import random
import subprocess
import sys
from decimal import Decimal, getcontext
from fractions import Fraction

sys.set_int_max_str_digits(0)
getcontext().prec = 6100
random.seed(1)


def run(arguments, values, places):
    text = "".join(f"{value:.{places}f}\n" for value in values)
    done = subprocess.run(
        [os.environ["PROGRAM"], *arguments], input=text, text=True, capture_output=True, timeout=120
    )
    assert done.stderr == "", done.stderr
    return done.returncode, [line for line in done.stdout.splitlines() if line.endswith(" = 0")]


def coefficients_of(equation):
    """Turns "3*a - b + 2 = 0" into {"a": 3, "b": -1, "1": 2}."""
    words = ["+"] + equation.removesuffix(" = 0").split()
    found = {}
    for sign, term in zip(words[::2], words[1::2]):
        size, _, name = (term + "*1" if term.isdigit() else term).rpartition("*")
        found[name] = int(sign + (size or "1"))
    return found


def random_value():
    return Decimal(random.randrange(10**6049, 10**6050)).scaleb(-6050)


def check_planted(count, places, coefficient_digits):
    top = 10**coefficient_digits
    wanted = [random.randrange(1, top)]
    wanted += [random.choice([-1, 1]) * random.randrange(1, top) for _ in range(count - 1)]
    values = [random_value() for _ in range(count - 1)]
    values.append(-sum(c * value for c, value in zip(wanted, values)) / wanted[-1])

    code, equations = run(["linear"], values, places)
    expected = {f"x{i + 1}": c // math.gcd(*wanted) for i, c in enumerate(wanted)}
    assert code == 0 and [coefficients_of(each) for each in equations] == [expected], equations

    # The same numbers, with a mistake near the end of one.
    values[0] += Decimal(1).scaleb(coefficient_digits + 5 - places)
    assert run(["linear"], values, places) == (1, [])


check_planted(count=5, places=200, coefficient_digits=28)
check_planted(count=20, places=200, coefficient_digits=6)
check_planted(count=50, places=200, coefficient_digits=2)
check_planted(count=10, places=6000, coefficient_digits=450)

assert run(["linear"], [random_value() for _ in range(100)], 200) == (1, [])
assert run(["polynomial", "--degree", "30"], [random_value()], 200) == (1, [])

# The minimal polynomial of 3^(1/5) - 2^(1/5) has degree 25, and only every fifth power.
root = Decimal(3) ** Decimal("0.2") - Decimal(2) ** Decimal("0.2")
assert run(["polynomial", "--degree", "30"], [root], 200) == (
    0,
    ["x1^25 - 5*x1^20 + 3760*x1^15 + 11240*x1^10 + 116255*x1^5 - 1 = 0"],
)


def check_dense(count, relations, places, coefficient_digits):
    top = 10**coefficient_digits
    rows = [[Fraction(random.randrange(-top, top)) for _ in range(count)] for _ in range(relations)]

    # Each relation is solved for one of the first numbers, in terms of the last ones.
    for i in range(relations):
        rows[i:] = sorted(rows[i:], key=lambda row: row[i] == 0)
        pivot = [c / rows[i][i] for c in rows[i]]
        rows = [[c - row[i] * p for c, p in zip(row, pivot)] for row in rows]
        rows[i] = pivot

    free = [Fraction(random.randrange(10**2100), 10**2100) for _ in range(count - relations)]
    truths = [-sum(c * x for c, x in zip(row[relations:], free)) for row in rows] + free
    code, equations = run(["linear"], [Decimal(x.numerator) / x.denominator for x in truths], places)
    assert code == 0 and len(set(equations)) == len(equations) == relations, equations
    for equation in equations:
        terms = coefficients_of(equation).items()
        assert sum(c * truths[int(name[1:]) - 1] for name, c in terms) == 0, equation


check_dense(count=40, relations=30, places=200, coefficient_digits=2)
check_dense(count=60, relations=2, places=1000, coefficient_digits=9)


def hurwitz_values():
    """Returns zeta(5, k/30) for k from 1 to 30, by the Euler-Maclaurin formula."""
    bernoulli = [Fraction(1)]
    for m in range(1, 161):
        bernoulli.append(-sum(math.comb(m + 1, k) * b for k, b in enumerate(bernoulli)) / (m + 1))

    values = []
    for k in range(1, 31):
        end = Decimal(k) / 30 + 300
        value = sum((end - n) ** -5 for n in range(1, 301)) + end**-4 / 4 + end**-5 / 2
        for m in range(2, 161, 2):
            factor = bernoulli[m] * math.comb(m + 3, 3) / 4
            value += factor.numerator * end ** (-4 - m) / factor.denominator
        values.append(value)
    return values


getcontext().prec = 240
code, equations = run(["linear"], hurwitz_values(), 200)
assert code == 0 and len(equations) == 22, equations
assert all(abs(c) <= 99 for each in equations for c in coefficients_of(each).values()), equations
