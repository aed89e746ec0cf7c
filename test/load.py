#!/usr/bin/env python3
# Runs the built program, $PROGRAM, on the four jobs that it's tuned for, and prints their times.
# Each digest is of the report on what the plain search found, so a faster one has to agree.
# The inputs are left in the working folder, for profiling.
import hashlib
import os
import random
import subprocess
import sys
import time
from decimal import Decimal, getcontext

sys.set_int_max_str_digits(0)
random.seed(1)


def random_value(digits):
    return Decimal(random.randrange(10 ** (digits - 1), 10**digits)).scaleb(-digits)


def random_root():
    index = random.choice([2, 3, 4])
    return Decimal(random.randrange(2, 20)) ** (Decimal(1) / index)


def check(name, arguments, lines, digest):
    with open(name, "w") as file:
        file.writelines(line + "\n" for line in lines)
    start = time.perf_counter()
    done = subprocess.run([os.environ["PROGRAM"], *arguments, name], capture_output=True)
    print(f"{name}: {(time.perf_counter() - start) * 1000:.0f} ms")
    assert (done.returncode, done.stderr) == (0, b""), done
    assert hashlib.sha256(done.stdout).hexdigest()[:16] == digest, done.stdout.decode()


getcontext().prec = 2100
wanted = [random.choice([-1, 1]) * random.randrange(10**19, 10**20) for _ in range(60)]
values = [random_value(2050) for _ in range(59)]
values.append(-sum(c * value for c, value in zip(wanted, values)) / wanted[-1])
check("planted", ["linear"], [f"{x:.2000f}" for x in values], "90bbf60587190f90")

getcontext().prec = 230
logarithms = [f"ln{k} = {Decimal(k).ln():.200f}" for k in range(2, 102)]
check("logarithms", ["linear"], logarithms, "56d30fe03a627cd0")

values = [random_value(220) * 10 if i % 2 else random_root() + random_root() for i in range(500)]
check("many", ["polynomial"], [f"{x:.200f}" for x in values], "1ed3c70dee37bf5a")

getcontext().prec = 1050
root = Decimal(3) ** (Decimal(1) / 6) - Decimal(2) ** (Decimal(1) / 7)
check("degree42", ["polynomial", "--degree", "50"], [f"{root:.1000f}"], "4181ee5594907b6e")
