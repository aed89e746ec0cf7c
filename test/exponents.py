#!/usr/bin/env python3
# Runs the built program, $PROGRAM, on long numbers with exponents of every size. Python writes
# each both with an exponent and without, and the two have to get the same answer.
import os
import random
import subprocess
from decimal import Decimal, getcontext

getcontext().prec = 2100
random.seed(1)


def run(command, lines):
    done = subprocess.run(
        [os.environ["PROGRAM"], *command.split()],
        input="\n".join(lines),
        text=True,
        capture_output=True,
        timeout=120,
    )
    assert done.stderr == "", done.stderr
    return done.returncode, done.stdout


def answer(command, values, digits, others=()):
    """Returns the first line that's printed."""
    texts = [f"{value:.{digits - 1}e}" for value in values]
    found = run(command, [*texts, *others])

    # No plain decimal says the same as one whose point has moved past its last digit.
    if all(Decimal(text).as_tuple().exponent <= 0 for text in texts):
        plain = [f"{Decimal(text):f}" for text in texts]
        plain = [text if "." in text else text + "." for text in plain]
        assert run(command, [*plain, *others]) == found, (command, texts)
    return found[1].splitlines()[0]


ROOT2, ROOT3 = Decimal(2).sqrt(), Decimal(3).sqrt()

for digits in [40, 200, 2000]:
    for exponent in [-999, -30, -1, 0, 1, 38, 39, 40, 199, 200, 999]:
        values = [x.scaleb(exponent) for x in [ROOT2, ROOT3, 5 * ROOT2 - 2 * ROOT3]]
        assert answer("linear", values, digits) == "5*x1 - 2*x2 - x3 = 0"
        assert answer("identify", values, digits, ["pi"]) == "x1 = (2*x2 + x3)/5"

        stranger = Decimal(random.randrange(10**2099, 10**2100)).scaleb(exponent - 2099)
        assert answer("polynomial -d 3", [stranger], digits).startswith("No convincing polynomial")

assert answer("polynomial", [ROOT2.scaleb(30)], 300) == f"x1^2 - {2 * 10**60} = 0"
assert answer("polynomial", [ROOT2.scaleb(-30)], 300) == f"{5 * 10**59}*x1^2 - 1 = 0"

# A product has to have as many places as the number that's written out.
gap = ROOT2 * Decimal(999_999).sqrt() - Decimal("1414.212855")
assert answer("identify", [gap], 2000, ["sqrt2*sqrt999999"]) == (
    "x1 = (-282842571 + 200000*sqrt2*sqrt999999)/200000"
)
