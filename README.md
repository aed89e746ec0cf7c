# relate

Looks for small whole-number relations among long decimals, with the PSLQ algorithm in multiword fixed point. The last fifth of each decimal is withheld from the search, and a relation is shown only if exact arithmetic confirms it against all the digits.

Build it with `stet build -o tmp/relate`. Then, to get a formula for a number:

    $ echo 'x = 4.92854773299606427158086' | tmp/relate identify
    x = (-35 + 88*pi*sqrt3 - 81*ln3)/72
      Candidate supported by 23 digits, 4 of them withheld from the search.

To find all the relations among some numbers:

    $ tmp/relate linear examples/trilogarithm.txt
    24*x - 21*zeta3 + 2*pi^2*ln2 - 4*ln2^3 = 0
      Candidate supported by 199 digits, 40 of them withheld from the search.

    No convincing relation found among x, zeta3, pi^3, pi*ln2^2, ln2^3.
      The digits ran out at coefficients of about 31 digits.
      This is not proof that no relation exists. More digits may reveal one.

After each relation, one of its numbers is set aside and the rest are searched again. If that could have hidden another relation, they're all searched once more, and so they are if some nearly cancel, or if a candidate fits every digit and yet doesn't convince. The relations are then exchanged for small ones that say the same, and shown smallest first, ahead of any other reports. To look for a polynomial that each number satisfies:

    $ echo 'r = 3.146264369941972342329135065715570445512' | tmp/relate polynomial
    r^4 - 10*r^2 + 1 = 0
      Candidate supported by 38 digits, 8 of them withheld from the search.

`--degree N` sets the highest degree to try, which is 12 by default. `--withhold N` sets how many of each decimal's digits to withhold. The exit code is 0 if a relation or a formula is shown, 1 if none is, 2 for bad input and 3 if output was lost.

## Input
- Each line of the file, or of standard input, is `NAME = DECIMAL` or just `DECIMAL`. `#` starts a comment.
- Digits after the point may be grouped with spaces. To continue a number on the next line, end this one with `\`, as bc does.
- A decimal that has a point may end with an exponent: `e` or `E`, an optional sign and one to three digits, as in `2.6676418906e-7` or `1.2345 E+02`. Spaces may come before the `e`, but not after it. `1e-5` is refused, since it could be meant to be exact, and so is an exponent on a product.
- `1.2345e-7` counts as `0.00000012345` in every way. An exponent never adds digits, so `1.5e3` has two, and is 1500 give or take 100.
- A name that's a number, such as `2500.` or `2.5e3`, has to agree with your digits. `1e5` is only a label.
- A decimal is taken to be within one unit of its last place, so **give only digits that you trust**. A number with no point is exact. Add a line `1` to allow a constant term.
- To find n coefficients of d digits each, the search needs a little over n × d digits, besides those withheld. **Plenty** is half as many again, plus one for each number, plus six, in the least precise number. With plenty, the relations are found however many there are, however large the numbers are and however few digits you withhold. So 5 numbers with 2-digit coefficients have plenty at 26 searched digits.

## Built-in constants
In every command, a product may stand wherever a decimal may, as in `pi^2*ln2`, `1/pi` or `g = catalan`.
- The constants are `pi`, `e`, `gamma` (Euler's), `catalan`, `ln2` to `ln999999`, `sqrt2` to `sqrt999999`, and `zeta2` to `zeta99`.
- Each may have a power from `^1` to `^99`. They're joined by `*` or `/`, with no spaces, and may follow `1/`.
- A product with no name is its own name. Your names never change what a product means.
- It counts as a decimal that you typed. It has 200 significant digits, or 20 more than your longest number has figures (written out without an exponent, zeros included) if that's more, and at least 20 places.

## Identifying a number
For `identify`, the first number is the unknown, and the others list what it may be made of. 1 is always first on that list. With only the unknown, the standard list is used:

    1, sqrt2, sqrt3, sqrt5, e, gamma, pi, pi*sqrt2, pi*sqrt3, 1/pi, ln2, ln3, pi^2, pi*ln2, ln2^2, catalan, zeta3, pi^3, pi^2*ln2, pi*catalan, ln2^3, pi^4, zeta5

The unknown can't be named like a number on the list. There's one report: a formula, or else a near miss that the unknown takes part in, or else that no formula was found.
- A number that's a combination of earlier ones on the list isn't used, so put first the ones that you'd like to see. The list's own relations and near misses aren't shown.
- The unknown is tried with 1 and each one or two of the others, and then with the whole list. So 24 significant digits are enough for 1 and two others of the standard list, with whole numbers under 100. A longer formula needs digits for the whole list, or a shorter list.

## Limits
- Coefficients have no limit, and the search goes as far as the digits allow. The size at which "the digits ran out" is an estimate. It can be several digits too high for a root that's far from one, or where a lower degree fits. A shortcut's figure may differ by one from the full search's, but the same input always gives the same output.
- If two or more numbers have wrong digits, a relation that shares other numbers with their near misses can be lost.
- If two long numbers differ only in a shorter one's withheld places, the search can't tell which of them a relation needs. It tries each, but a relation that needs both, or several such pairs, can be reported as a near miss, or missed. If they differ only past its last place, a relation can be shown with either, and now and then once with each.
- No relation that's shown gets smaller by adding or subtracting another, unless that would cost it over half its digits or fail the check. They needn't be the very smallest. A huge one that would go on shrinking by next to nothing is left as it is.
- Relations that are shown together can contradict each other, since each is checked by itself.
- Digits that cancel only because two numbers are close count as a relation's supporting digits, but not toward ruling out chance. So `4*x + 3 - 3*zeta20 = 0` needs about eight digits of x. Two numbers that agree in nearly all their digits are still a relation or a near miss, even if a third is almost as close.
- Withholding very few digits is a weaker test, and gets no warning.
- A blank line or a comment after `\` ends the number, with no warning. Any digits after that are a new number.
- `identify` can only pass over a combination of earlier numbers if the list's digits reveal it. Writing a formula in the earlier numbers can also leave a term that the digits don't support, and then it isn't shown.
- A polynomial can be missed if one of a lower degree fits every digit too.
- With barely enough digits, a polynomial can have a needless factor, such as x - 1.
- A tiny root needs more digits, since its higher powers add so little to the sum. A root of x^9 + 2798527313x - 1 is missed at 200 places, and found at 300.

## Speed
On four cores, test/load.py's jobs take about these times, or half as long again on a busy machine, in under 8 MB:

| Job | Time |
|-|-|
| 60 numbers of 2,000 places, with one relation | 50 ms |
| The logarithms of 2 to 101 at 200 places, with 74 relations | 75 ms |
| Polynomials for 500 numbers of 200 places | 35 ms |
| A polynomial of degree 42, from 1,000 places | 20 ms |

Most of that speed comes from shortcuts, which apply only where the answer is clear: one relation stands out, or none could be confirmed. The full search runs for several large relations, for a relation at the edge of the digits, and for a few digits to each number. It also runs if the size at which "the digits ran out" is close to a whole count of digits, which is about half of the time. It takes time that grows steeply with the count or the degree: half a second for 100 numbers of 200 places, and most of a minute at 4,000 places.

Four things make it search further. Looking again for a hidden relation takes about one more full search. And after a near miss, the higher degrees are still tried, which takes about a second for 1,000 places and `--degree 50`. Numbers of very different sizes are also searched apart, which can take several times as long if there are many sizes. And numbers that nearly cancel are slow, as all the numbers are searched several more times: a close pair among those 100 logarithms makes it over 20 seconds.

A long list with many small relations takes about ten full searches: under 2 s for the square roots of 2 to 100, and under 3 s up to 116. test/long_lists.py times those.

Making relations smaller adds little, unless they're many or huge: it takes about two seconds for 100 whole numbers of 30 digits, and three for ten of 2,000 digits. A coefficient of dozens of digits, beside related numbers of different lengths, can add a second or two.

`identify` with the standard list takes about 25 ms at 200 places, 0.2 s at 2,000 and 11 s at 20,000. With your own list, it does the work of `linear` up to three times, and a quick search for each pair on the list. Each number in the formula is then tried with the pairs before it, which takes 3 s for a formula of 60 terms at 2,000 places.

A high degree is slow where the shortcuts don't apply: `--degree 100` takes about ten seconds at 200 places. So is a polynomial for a number with hundreds of digits before its point, which can take over half a minute. A large exponent costs as much as writing the number out: `identify` with the standard list takes about 25 s at `e999`, and 10 s at `e-999`.

## What's proved
These hold for numbers of any size, in any run that finishes without a panic. It isn't proved that a run finishes, or that it finds anything.

**A relation that's printed fits every digit that you supplied.**
- The whole input is read. Each decimal keeps all its digits, its sign, its point and its exponent. It's uncertain by one unit of its last written digit, and a number with no point is exact. A continued number ends at the first line with no `\`, even a blank line or a comment.
- A name that you give stays with its number. If the name is itself a number with no exponent, it has to agree with your digits. So does one with an exponent, though it's only tested that such a name is read as the right number.
- Every relation that's printed has passed an exact check (src/confirm.stet) on the numbers as they were read. Code that skips the check doesn't compile.
- A linear relation passes only if its sum is zero for some values within the numbers' uncertainty. A polynomial passes only if it has a root within the number's uncertainty: it changes sign there, or is zero at one end.
- The coefficients have no common factor, and aren't all zero. Whatever meets these conditions passes.
- The printed equation has just the coefficients that passed, each with its own number's name or power. A formula is such a relation, solved for the unknown. That its denominator is positive is checked on every call.
- Apart from the help, standard output has nothing but the reports.

Each relation is checked by itself, so several that are shown together may not all hold at once.

**The arithmetic behind a built-in product never rounds the true value away.** It works on ranges, and each sum, difference, product and quotient of two ranges holds all the exact results. Rounding a range gives a decimal that's within one unit, in its last place, of everything in that range. A product has at least 20 places. That it's the right number is only tested: that includes each constant's series, and putting the constants and their powers together.

**No search sees the withheld digits.** Two inputs that differ only in those digits give a search the same numbers, and starting a search in any other way doesn't compile. As many of the written digits are withheld as `--withhold` says. By default it's at least one, if a decimal has two significant digits.

The withheld digits do affect which searches are run, and what's shown. The exact check's verdicts decide which number is set aside next, which near misses are combined, which form of a relation is shown, and which numbers a formula may use. And one shortcut reads withheld digits to skip a search that would show nothing. That it skips no other is only tested.

**Making relations smaller never loses or invents one.** There are as many afterward, and just the same whole-number values satisfy them. Each then goes through the exact check again. The proof is about lists of coefficients, and turning relations into those lists and back is only tested.

**If output is lost, the exit code is 3,** for the help as for a report.

**Each report of finding nothing ends with the same caveat,** which says that it isn't proof.

The compiler also checks that the main loops of the full search and of its shortcuts never allocate memory.

## What's only tested
- That the relations which the digits can support are found. The tests plant polynomials of up to degree 12, up to 30 dense relations at once, relations beside much smaller numbers, ones that nearly cancel or one with a wrong digit, relations among large numbers or with few digits withheld, and relations among up to 60 numbers and at up to 6,000 places.
- That a product's true value is within a unit of its last place. Each series has a published or elementary bound on what it leaves out, which the prover hasn't checked. Tests compare the constants with other formulas at up to 2,000 places, and products of roots with exact fractions. Reading a product, and its count of digits, are only tested too.
- That `identify` finds a formula, for every pair of the standard list at 24 digits and for all of it at 200 and 2,000, and that it passes over combinations of earlier numbers.
- That random digits get a formula, a relation or a near miss less than once in 10,000 inputs. slow/chance.py gives 121,000 to `identify`, and 150,000 to `linear` beside numbers that nearly cancel.
- That your digits get the same answer with an exponent or without. The tests compare what's read, a product's digits included, and the output of each command, for exponents from -999 to 999.
- That well-formed input is accepted, that a bad exponent is refused, the names that unnamed numbers get, and that the default withholds a fifth.
- That an equation or a formula reads as it's meant to. The proof compares it with a second description of the same notation, and tests read the output back and work it out, with all kinds of operators in the names.
- That the relations shown are independent, small and in order, that whole multiples of them make up every relation that follows, and that each keeps half its digits.
- The other exit codes.
- That the shortcuts report what the full search would. Tests compare them with the untuned search, which is kept in src/plain_pslq.tests. The shortcuts rest on floats and on forecasts that were fitted to random searches, so that they lose no near miss is only tested, at up to 48 numbers. Their candidates go through the same exact check. Among over 50 numbers with many relations, they can find those in another order.
- The multiword arithmetic, which is compared with big integers, and that the search ends with precision to spare in its arrays. It's checked at run time that no number outgrows its array. One that did would stop the program, or end a shortcut, and not wrap.
- The count of supporting digits, that random numbers show no relation, and that an unrelated number isn't shown as part of one. The size of coefficient at which "the digits ran out" is an estimate.

A confirmed relation is still a candidate: it fits your digits, and isn't a theorem.

## The code
| In src/ | Job |
|-|-|
| input, interval | Read decimals as exact intervals |
| product, familiar, bracket | Read a product, sum its constants' series, and round outward |
| subject | Withhold digits, and start every search |
| multiword, column | Arithmetic in place, on word arrays of fixed length: one number at a time, or eight |
| lanes, wide | Floats in vectors, and in pairs |
| pslq, batch | The full search, and the planning of its iterations in floats |
| opening, guess | Its first batch alone, and guesses that let several of those run at once |
| onward, coarsely | Searching on past a relation, and past a combination that nearly cancels |
| triangle, lean | PSLQ's matrix in floats alone, and a search that uses it |
| bound, forecast, shortcut | What a search can't find, where it would end, and when those settle the answer |
| confirm, evidence | The exact check, and the digits that support a relation |
| discover | Search, check, set a number aside and search again |
| second_look, elimination | Find the relations that setting numbers aside, or another relation, has hidden |
| near_misses | Find the relations that one wrong number has hidden |
| sizes | Search numbers of very different sizes apart, and whole numbers |
| near_cancelling, coarse | Find the relations that nearly cancelling numbers have hidden |
| smallest | Exchange the relations for smaller ones, and put them in order |
| span, lattice, completion | Steps that keep what follows from relations, LLL, and the relations that are fractions of others |
| identify, small_groups, accounts | Find a formula, with few digits too, in the list's earliest numbers |
| equation, report, main | The words and the command line |
