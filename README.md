# relate

Looks for small whole-number relations among long decimals, with the PSLQ algorithm in multiword fixed point. The last fifth of each decimal is withheld from the search, and a relation is shown only if exact arithmetic confirms it against all the digits.

Build it with `stet build -o tmp/relate`. Then, to see whether a constant combines some familiar ones:

    $ tmp/relate linear examples/trilogarithm.txt
    24*x - 21*zeta3 + 2*pi^2*ln2 - 4*ln2^3 = 0
      Candidate supported by 199 digits, 40 of them withheld from the search.

    No convincing relation found among x, zeta3, pi^3, pi*ln2^2, ln2^3.
      The digits ran out at coefficients of about 31 digits.
      This is not proof that no relation exists. More digits may reveal one.

After each relation, one of its numbers is set aside and the rest are searched again. To look for a polynomial that each number satisfies:

    $ echo 'r = 3.146264369941972342329135065715570445512' | tmp/relate polynomial
    r^4 - 10*r^2 + 1 = 0
      Candidate supported by 38 digits, 8 of them withheld from the search.

`--degree N` sets the highest degree to try, which is 12 by default. `--withhold N` sets how many of each decimal's digits to withhold. The exit code is 0 if a relation is shown, 1 if none is, 2 for bad input and 3 if output was lost.

## Input
- Each line of the file, or of standard input, is `NAME = DECIMAL` or just `DECIMAL`. `#` starts a comment.
- Digits after the point may be grouped with spaces. To continue a number on the next line, end this one with `\`, as bc does. Exponents such as `1e-5` aren't read.
- A decimal is taken to be within one unit of its last place, so **give only digits that you trust**. A number with no point is exact. Add a line `1` to allow a constant term.
- To find n coefficients of d digits each, the search needs a little over n × d digits, besides those withheld.

At 200 places, ten numbers take a few milliseconds, sixty a quarter of a second, and degree 50 about three seconds. A hundred numbers of 4,000 places take a minute. The time grows steeply with the count or the degree.

## What's proved
Every candidate goes through an exact check (src/confirm.stet), and the report can only take a relation from that check. These are proved of it, for numbers of any size:
- A linear relation passes only if its sum is zero for some values within the numbers' uncertainty.
- A polynomial passes only if it changes sign across the number's uncertainty, or is zero at one end, so that it has a root there.
- The coefficients have no common factor, and aren't all zero.
- Whatever meets those conditions passes.

It's also proved that each report of finding nothing ends by saying that this isn't proof. The compiler checks that the search loop never allocates memory.

## What's only tested
- Reading the decimals, giving the check all their digits, and printing the equations.
- That the search doesn't see the withheld digits.
- The multiword arithmetic, which is compared with big integers. A number that outgrew its array would stop the program, and not wrap.
- That the search ends, with precision to spare in its arrays, and finds the relations that the digits can support. The tests plant relations among up to 50 numbers, and at up to 6,000 places.
- The count of supporting digits, and that random numbers show no relation. The size of coefficient at which "the digits ran out" is an estimate.

A confirmed relation is still a candidate: it fits your digits, and isn't a theorem.

## The code
| In src/ | Job |
|-|-|
| input, interval | Read decimals as exact intervals |
| multiword | Arithmetic in place, on word arrays of fixed length |
| pslq, batch | The search, and the planning of its iterations in floats |
| confirm, evidence | The exact check, and the digits that support a relation |
| discover | Withhold, search, check and search again |
| report, main | The words and the command line |
