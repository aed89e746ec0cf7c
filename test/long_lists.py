#!/usr/bin/env python3
# Runs the built program, $PROGRAM, on long lists that have many small relations. Their time is
# measured in searches of a list that has none, so that a slow machine can pass.
import os
import random
import resource
import subprocess

MOST_SEARCHES = 60


def run(arguments, lines):
    """Returns what's printed, and the processor time that it took."""
    before = resource.getrusage(resource.RUSAGE_CHILDREN).ru_utime
    command = [os.environ["PROGRAM"], *arguments]
    done = subprocess.run(command, input="\n".join(lines), text=True, capture_output=True)
    assert done.stderr == "", done.stderr
    return done.stdout, resource.getrusage(resource.RUSAGE_CHILDREN).ru_utime - before


def run_in_time(title, arguments, lines):
    output, seconds = run(arguments, lines)
    print(f"{title}: {seconds:.1f} s, or {seconds / ONE_SEARCH:.0f} searches")
    assert seconds < MOST_SEARCHES * ONE_SEARCH, f"{title} took {seconds / ONE_SEARCH:.0f} searches"
    return output


def check(title, lines, multiples, options=()):
    """Each name is a whole multiple of one of some unrelated numbers."""
    output = run_in_time(title, ["linear", *options], lines)
    equations = [line.split()[:-2] for line in output.splitlines() if line.endswith(" = 0")]
    assert len(equations) == len(multiples) - len({base for _, base in multiples.values()}), output
    for words in equations:
        sums = {}
        for sign, term in zip(["+", *words[1::2]], words[::2]):
            size, _, name = term.rpartition("*")
            multiple, base = multiples[name]
            sums[base] = sums.get(base, 0) + int(sign + (size or "1")) * multiple
        assert not any(sums.values()), words


def square_roots(last):
    factors = {n: max(k for k in range(1, n) if n % k**2 == 0) for n in range(2, last + 1)}
    return {f"sqrt{n}": (k, n // k**2) for n, k in factors.items()}


unrelated = [name for name, (multiple, _) in square_roots(116).items() if multiple == 1]
ONE_SEARCH = max(run(["linear"], unrelated)[1] for _ in range(3))

for last in [100, 116]:
    roots = square_roots(last)
    check(f"square roots to {last}", roots, roots)
    found = run_in_time("a formula", ["identify"], ["x = 11.2630713641691997705479001391", *roots])
    support = "Candidate supported by 29 digits, 6 of them withheld from the search."
    assert found == f"x = sqrt2 + sqrt97\n  {support}\n", found

# Any list is like that if a good third of it is multiples of the rest, and it has few digits for
# each number.
random.seed(1)
for count, options in [(90, []), (105, ["--withhold", "5"]), (115, [])]:
    bases = [random.randrange(10**209, 10**210) for _ in range(count * 5 // 8)]
    pairs = [(1, base) for base in bases]
    pairs += random.sample([(k, base) for k in range(2, 8) for base in bases], count - len(bases))
    random.shuffle(pairs)
    multiples = {f"x{i + 1}": pair for i, pair in enumerate(pairs)}
    lines = [f"{k * base // 10**10}.e-200" for k, base in pairs]
    check(f"{count} multiples", lines, multiples, options)
