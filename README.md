# relate

Suppose that you've computed a number to many places, and suspect that it's made of a few familiar constants. `relate` looks for a small whole-number relation among such numbers, with the PSLQ algorithm. It withholds the last fifth of each decimal from the search, and shows a relation only if exact arithmetic confirms it against all the digits. Even then, the relation is a candidate that fits your digits, and isn't a theorem.

## Running it
Build it with `stet build -o tmp/relate`. It has three commands, and each reads a file or standard input. `linear` finds all the relations among some numbers:

    $ tmp/relate linear examples/trilogarithm.txt
    24*x - 21*zeta3 + 2*pi^2*ln2 - 4*ln2^3 = 0
      Candidate supported by 199 digits, 40 of them withheld from the search.

    No convincing relation found among x, zeta3, pi^3, pi*ln2^2, ln2^3.
      The digits ran out at coefficients of about 31 digits.
      This is not proof that no relation exists. More digits may reveal one.

`identify` finds a formula for one number:

    $ echo 'x = 4.92854773299606427158086' | tmp/relate identify
    x = (-35 + 88*pi*sqrt3 - 81*ln3)/72
      Candidate supported by 23 digits, 4 of them withheld from the search.

`polynomial` finds a polynomial that each number satisfies:

    $ echo 'r = 3.146264369941972342329135065715570445512' | tmp/relate polynomial
    r^4 - 10*r^2 + 1 = 0
      Candidate supported by 38 digits, 8 of them withheld from the search.

`--degree N` sets the highest degree to try, which is 12 by default. `--withhold N` sets how many of each decimal's digits to withhold. The exit code is 0 if a relation or a formula is shown, 1 if none is, 2 for bad input and 3 if output was lost.

## Input
- Each line is `NAME = DECIMAL` or just `DECIMAL`, and `#` starts a comment. A name that's a number, such as `2500.` or `2.5e3`, has to agree with your digits, though `1e5` is only a label.
- A decimal is taken to be within one unit of its last place, so **give only digits that you trust**. A number with no point is exact. Add a line `1` to allow a constant term.
- Digits after the point may be grouped with spaces. End a line with `\` to continue its number. A blank line or a comment after that ends the number, with no warning.
- A decimal with a point may end with an exponent of up to three digits, as in `2.6676e-7` or `1.2345 E+02`. That never adds digits, so `1.5e3` is 1500 give or take 100. `1e-5` is refused, since it could be meant to be exact.

A product of built-in constants, such as `pi^2*ln2` or `1/pi`, may stand wherever a decimal may. The constants are `pi`, `e`, `gamma` (Euler's), `catalan`, `ln2` to `ln999999`, `sqrt2` to `sqrt999999`, and `zeta2` to `zeta99`. Each may have a power from `^1` to `^99`, and they're joined by `*` or `/`, with no spaces and no exponent. A product with no name is its own name, and your names never change what it means. It counts as a decimal with at least 20 places and 200 significant digits, or 20 more than your longest number has figures when it's written out, if that's more.

To find n coefficients of d digits each, the search needs a little over n × d digits, besides those withheld. **Plenty** is half as many again, plus one for each number, plus six, in the least precise number. So 5 numbers with 2-digit coefficients have plenty at 26 searched digits. With plenty, the relations are found, apart from the limits below.

## What it reports
A **near miss** is a candidate that fits the searched digits far better than chance would, and that the withheld digits refute. It's reported as "No relation confirmed", and usually means that one of your last digits is wrong.

After each relation or near miss, `linear` **sets aside** one of its numbers, which means that the next search leaves it out. That's why the example's last report lacks `pi^2*ln2`. The relations are shown smallest first. They're independent, whole multiples of them make up every relation that follows, and none gets smaller by adding or subtracting another, unless that would cost it over half its digits or fail the exact check.

For `identify`, the first number is the unknown, and the others list what it may be made of. 1 is always first on that list, and the unknown can't be named like a number on it. A number that's a combination of earlier ones isn't used, so put first the ones that you'd like to see. There's one report: a formula, or else a near miss that has the unknown, or else that no formula was found. With only the unknown, this list is used:

    1, sqrt2, sqrt3, sqrt5, e, gamma, pi, pi*sqrt2, pi*sqrt3, 1/pi, ln2, ln3, pi^2, pi*ln2, ln2^2, catalan, zeta3, pi^3, pi^2*ln2, pi*catalan, ln2^3, pi^4, zeta5

24 significant digits are enough for 1 and two others of those, with whole numbers under 100. A longer formula needs digits for the whole list, or a shorter list.

## Speed
The full search takes time that grows steeply: half a second for 100 numbers of 200 places, most of a minute at 4,000 places, and about ten seconds for `--degree 100`. So where one relation stands out, or none could be confirmed, a much quicker **shortcut** works out what it would report. On four cores, test/load.py's jobs take about these times, in under 8 MB:

| Job | Time |
|-|-|
| 60 numbers of 2,000 places, with one relation | 50 ms |
| The logarithms of 2 to 101 at 200 places, with 74 relations | 75 ms |
| Polynomials for 500 numbers of 200 places | 35 ms |
| A polynomial of degree 42, from 1,000 places | 20 ms |

`identify` with the standard list takes about 25 ms at 200 places, and 0.2 s at 2,000. Expect seconds for a long list with many relations, and half a minute or so if such a list has numbers that nearly cancel, or if a number is hundreds of powers of ten from 1.

## Limits
- Coefficients have no limit, and the size at which "the digits ran out" is an estimate. It can be several digits too high for a root that's far from one, or where a lower degree fits. A shortcut's figure may differ by one from the full search's, but the same input always gives the same output.
- Withholding very few digits is a weaker test, and gets no warning.
- Each relation is checked by itself, so several that are shown together can contradict each other.
- The relations needn't be the very smallest. A huge one that keeps shrinking by next to nothing is left alone after a few hundred tries.
- If two or more numbers have wrong digits, a relation that shares other numbers with their near misses can be lost.
- A relation that needs both of two close numbers can be missed, even with plenty, if a shorter number's searched digits reach only a few places past their gap. With `e`, `pi` and `pi*zeta60`, `x = 2.71828182845904523808518` gets nothing, and two more digits (`47`) get `x - e + pi - pi*zeta60 = 0`.
- If two long numbers differ only in a shorter one's withheld places, each is tried, but a relation that needs both, or several such pairs, can be a near miss or be missed. If they differ only past its last place, a relation can be shown with either, and now and then once with each.
- Digits that cancel only because two numbers are close count as support, but don't rule out chance. So `4*x + 3 - 3*zeta20 = 0` needs about eight digits of x. Two numbers that agree in nearly all their digits are still a relation or a near miss, even if a third is almost as close.
- `identify` only passes over a combination of earlier numbers if the list's digits reveal it. If writing a formula in the earlier numbers leaves a term that the digits don't support, it isn't shown.
- A polynomial can be missed if one of a lower degree fits every digit too. With barely enough digits, it can have a needless factor, such as x - 1.
- A tiny root needs more digits. A root of x^9 + 2798527313x - 1 is missed at 200 places, and found at 300.

## What's proved
These hold for numbers of any size, in any run that finishes without a panic. It isn't proved that a run finishes, or that it finds anything.

- **Your decimals are read in full.** Each keeps its digits, sign, point, exponent and name, and is uncertain by one unit of its last written digit. A name that's a number agrees with the digits, though reading an exponent in a name is only tested.
- **A printed relation fits every digit that you supplied.** Its sum is zero for some values within the numbers' uncertainty, or the polynomial has a root there. Its coefficients have no common factor, and aren't all zero. Code that skips this check doesn't compile.
- **The equation that's printed is the one that passed,** with each coefficient beside its own name or power. A formula is such a relation, solved for the unknown. That it has the unknown, with a positive denominator, is checked on every call.
- **No search sees the withheld digits.** Two inputs that differ only in those give a search the same numbers. As many are withheld as `--withhold` says, and by default at least one, if a decimal has two. They do affect which searches are run and what is shown, and one shortcut reads them to skip a search that would show nothing. That it skips no other is only tested.
- **Making relations smaller never loses or invents one.** There are as many afterward, and just the same whole-number values satisfy them. Passing their coefficients to that step and back is only tested.
- **The arithmetic behind a built-in product never rounds the true value away.** Each operation on ranges holds all the exact results, and rounding a range to a decimal stays within one unit of all of it.
- **Each report of finding nothing says that it isn't proof.** Apart from the help, only reports are printed, and if output is lost, the exit code is 3.

The compiler also checks that the searches' main loops never allocate memory.

## What's only tested
- The relations that the digits can support are found. The tests plant polynomials, formulas and relations, among up to 60 numbers and at up to 6,000 places, and beside numbers that are short, tiny, huge, wrong or nearly equal.
- Random digits get a relation, a formula or a near miss less than once in 10,000 inputs, which slow/chance.py measures.
- A product's true value is within a unit of its last place. The prover hasn't checked the constants' series, or how a product is read and put together, so tests compare them with other formulas at up to 2,000 places.
- The shortcuts report what the full search would, and lose no near miss. Tests compare them with an untuned search, at up to 48 numbers.
- The relations shown are independent, small and in order, and their counts of supporting digits are right.
- Well-formed input is accepted and bad input is refused, an exponent doesn't change the answer, an equation reads as it's meant to, and the other exit codes are right.
- The multiword arithmetic agrees with big integers, and the search ends with precision to spare. That no number outgrows its array is checked at run time.

## The code
NOTES.md has the finer rules. `stet prove` checks the proofs, and `stet test --scripts` runs the tests.

| In src/ | Job |
|-|-|
| main, finding, report, equation | The command line, what it reports, and the words |
| input, interval | Read decimals as exact intervals |
| product, familiar, bracket | Read a product, sum its constants' series, and round outward |
| subject, group | Withhold digits and start every search, and hold the numbers that it's among |
| row, positions | Whole-number combinations, and lists of positions |
| confirm, evidence | The exact check, and the rules that tell a relation from chance |
| outcome, reach | Judge a linear candidate, and say how far a search has got |
| polynomial | Try each degree in turn |
| linear, elimination | The main loop of `linear`, and the relations that it has so far |
| setting_aside, lengths | Choose each step's kind of search, and the number to set aside |
| step, apart | Take one step, and search numbers of one size, or whole numbers, apart |
| second_look, near_misses | Find the relations that setting numbers aside, or one wrong number, has hidden |
| coarse_look, coarse_search, coarse_leads | Beside numbers that nearly cancel: decide when to look again, search as if all were short, and pick the likely relations |
| smallest, strides | Exchange the relations for smaller ones, in long strides if they only creep |
| span, lattice, completion | Steps that keep what follows from relations, LLL, and the relations that are fractions of others |
| identify, small_groups, accounts | Find a formula, with few digits too, in the list's earliest numbers |
| pslq, batch, onward | The full search, the planning of its iterations in floats, and searching on past a relation |
| opening, guess | Its first batch alone, and guesses that let several of those run at once |
| shortcut, bound, forecast | When the answer is clear, from what a search can't find and where it would end |
| lean, triangle | A quick search with PSLQ's matrix in floats alone |
| multiword, column, lanes, wide | Arithmetic in place on word arrays, and floats in vectors and in pairs |
| proofs/ | Lemmas about reading decimals |
