# Reviews

## 2027-01-09, of 1daf935
I gave the built program about 400,000 generated inputs, and some by hand, with answers from mpmath and sympy. They had planted relations, polynomials and formulas, at sizes from e-200 to e200. They mixed long and short decimals, whole numbers, repeats and near repeats. I also tried exponents of ±999, bad exponents, odd names, continued lines, unreadable files, lost output, and piping the program into itself.

These held:
- No input made it panic, and each linear relation that I checked with exact fractions fitted all the digits.
- 10,000 inputs got the same output with exponents as written out, in all three commands.
- 500 random products matched mpmath, at up to 500 digits.
- `identify` got all of 10,000 planted formulas, from 24 digits up. 20,000 random unknowns with odd lists got no formula and no near miss.

### Bug 1: four numbers keep `linear` busy for over ten minutes
These are 10^12 pi, 3 pi, 4 pi/3 and pi/2, all correctly rounded:

    a = 3.14159265358979323846264338327950288419716939937510582097494e+12
    b = 9.42477796076937971538793014984
    c = 4.1887902047863909846
    d = 1.57079632679489661923132169163975144209858469968755291048747

- **Right:** three relations, at once, from which `b - 6*d`, `3*c - 8*d` and `a - 2000000000000*d` follow. Any three of the four numbers get their two relations straight away. README.md says that making relations smaller takes three seconds for ten numbers of 2,000 digits.
- **Seen:** no output, with one core busy, until I stopped it after 10 minutes. `identify` with these four as its list, after `x = 4.92854773299606427158086`, was still running when I stopped it at 10 s.

It needs no exponent. `linear` takes 15 s on these:

    a = 3.141592920353982300884955752212389380531
    b = 1.25000000000
    c = 825.0000000000000
    d = 1000000000000000000

About one in 3,000 inputs of this kind (a large number, and related decimals of different lengths) ran past a limit of 2 s.

### Bug 2: among large numbers, an unrelated short one hides a relation

    x = 6.648874027026524883237947640336382576641e30
    a = 3.141592653589793238462643383279502884197e30
    b = 2.718281828459045235360287471352662497757e30
    c = 6.0221407e30

- **Right:** `17*x - 23*a - 15*b = 0`, supported by 39 digits. `linear` prints that without c, and also with c if every `e30` is taken off. NOTES.md says that a decimal with under half the digits of another is set aside if it stops the search. c has 8, and the others have 40.
- **Seen:** "No convincing relation found among x, a, b, c. The digits ran out at coefficients of about 1 digit", and exit code 1.

With strangers of 3 to 12 digits, I lost 13% of the relations among 40-digit numbers at e30, and 21% among 100-digit numbers at e100. I lost none at e3 or below.

### Bug 3: a relation is missed although the digits are "plenty"
Give `linear` this line, and then `ln2`, `ln3`, `ln5` and so on for the 39 primes up to 167, one on each line:

    y = 3.2281478288304525078934781292899094665014654324488023436708583643512635945530

- **Right:** y is the sum of those logarithms times 4, -4, -8, 9, 9, -1, -4, 3, -4, 5, 2, 5, -8, -4, 8, 4, 6, 1, -5, -9, -7, 9, 9, -4, -9, 0, -9, 6, 3, 9, -1, 9, -9, -7, -7, 2, 5, -9, 7. For 40 numbers and one-digit coefficients, rule 6 of NOTES.md promises a relation from 60 searched digits, and y has 62. Chance can't explain it, as it fits 15 withheld digits too.
- **Seen:** "No convincing relation found … The digits ran out before even the smallest coefficients were covered", and exit code 1. With one more 0 on y, it's found.

It's more common if every number is that short. I tried 329 lists of 12 to 40 typed numbers, with one or more relations, and with "plenty" of digits or three more. 88 lost a relation. Most had one-digit coefficients, but a few had two-digit ones, among 40 numbers of about 150 digits.

### For the owner to decide
1. **Rule 6 and the rule against chance disagree on short input.** `x = 1.19144282870` is a root of 7x^3 - 2x^2 - 9. It has 10 searched digits where 6 are "plenty", and `polynomial` finds nothing. Should "plenty" allow some digits for beating chance?
2. **A polynomial can have a needless factor,** at the same edge. `x = -2.27368396321` gets `3*x^4 + 5*x^3 - 4*x^2 - x - 3 = 0`, which is (x - 1) times its true cubic. A reader would take x to have degree 4. I saw 3 of these in 7,700.
3. **Relations that are shown together can contradict each other.** README.md's Limits allow a relation "once with each" of two close numbers, but don't say where that leads. These four get `a + c = 0`, `a + 5*b - c = 0` and `2*t - 2*a - 5*b = 0`, which together say that t is 0:

       t = -1.0408999334958979759222903487105499652670912440154e+16
       a = -4.6389846941121842795161460908638654398731568001412e+28
       b = 1.8555938776444573518330600771551772598097785000704e+28
       c = 4.63898469411e+28

4. **A blank line or a comment after `\` ends the number, with no warning.** The rest of its digits become a new whole number. So the lines `x = 3.14159265358\`, a blank one, `11111111111111` and `pi` get `x - pi = 0`, which the rest of x would refute. A `\` at the end of the file is refused. Should this be too?
5. **A name with an exponent can make a false equation** (an open question in NOTES.md). `2.5e3 = 3.14159265358979323846` and `pi` get `2.5e3 - pi = 0`.

## 2027-01-09, of ed191b3
This second review looked where the one above didn't. I gave the built program about a million generated inputs, with answers from mpmath and sympy. They tried `--withhold` and `--degree`, planted formulas on lists of my own, whole numbers, lists of products alone, and short numbers beside pairs that nearly cancel. I also tried 23 tables that a user might have, such as Bessel, gamma and harmonic numbers, and long lists of roots, logarithms and zetas. The code hasn't changed, so the three bugs above are still open.

These held:
- No input made it panic, and the relations that I checked for independence were independent.
- 4,000 lists of whole numbers got as many relations as they have. 3,000 lists of products, and the 23 tables, got no false relation and no near miss.
- All but one of 11,286 planted polynomials were found, with large roots and roots close to 1 among them. The miss was at the edge of "plenty", like bug 3 above. All 200 of degree 14 to 36 got the right degree.
- 40,000 inputs of unrelated random numbers, of 8 digits or more, got no relation and no near miss, with or without `--withhold`.

### Bug 1: `linear` shows a chance relation for a short number, beside two that nearly cancel
The digits of x and a, and of b - a, are random:

    x = 0.0000029775625
    a = 734926383541314085951.964638911975976411890823206973663685490
    b = 734926383541314085955.262345948868450375137397067557330050283

- **Right:** no relation. Some whole multiple of any small x comes close to b - a, and this one spends seven of x's eight digits on the coefficient. NOTES.md says that a relation is left out if chance could explain it. `identify` finds nothing here, and nor does `linear` if it's given x and b - a.
- **Seen:** `1107519*x + a - b = 0`, "Candidate supported by 27 digits", and exit code 0.

The lines `x = 7.154e-7`, `1` and `zeta20` get `4*x + 3 - 3*zeta20 = 0`, "supported by 9 digits". That x is four random digits, and NOTES.md says that a decimal of under about eight shows nothing. Chance gives false near misses too: `x = 7.74240e-10`, `1` and `zeta30` get "Check that the last digits supplied are right".

I tried about 3,000 random x of each length, of about the size of the pair's difference or smaller:

| Digits of x | 4 | 6 | 8 | 10 | 12 | 20 |
|-|-|-|-|-|-|-|
| Got a relation | 71 | 32 | 8 | 0 | 0 | 0 |
| Got a near miss | 363 | 183 | 55 | 19 | 6 | 0 |

### Bug 2: with `--withhold` 5 or less, `linear` can lose every relation
Here b is just -2 times a, to all 40 digits:

    a = 808865075.4951411705179637765271286868712
    b = -1617730150.990282341035927553054257373742
    c = 1.913729217228203141839551200303512916300
    d = 1617730150.033425453568984605772749717222
    e = -0.9568723297612601945580435437825405178703

- **Right:** `b + c + d + e = 0` and `2*a + b = 0`, which `linear` prints by default and with `--withhold 6`. Withholding less gives the search more digits. It has 35 or more, where rule 6 calls 8 "plenty".
- **Seen:** with each of `--withhold 1` to `--withhold 5`, "No convincing relation found among a, b, c, d, e. The digits ran out at coefficients of about 2 digits", and exit code 1.

With `--withhold` 1 to 3, about one in 4,000 lists of mixed sizes lost a relation. I saw it at up to 100 digits. `identify` can lose a formula in the same way, or use a number that's a combination of earlier ones.

### Bug 3: the square roots of 2 to 116 take over two minutes

    seq -f 'sqrt%g' 2 116 | tmp/relate linear

- **Right:** 42 relations such as `sqrt2 + sqrt8 - sqrt18 = 0`, in a few seconds at most. The logarithms of 2 to 116 take 0.2 s, and so do the 72 roots on this list that have no square factor. README.md gives half a second for a full search of 100 numbers. It warns of numbers that nearly cancel, but these are ordinary multiples, and no two are close.
- **Seen:** 42 relations, after 135 s on four idle cores, with no output until then.

The roots up to 50 take 0.4 s, up to 80 take 6 s, and up to 100 take 37 s. `identify` took 37 s with those 99 as its list, even for 30 digits of sqrt2 + sqrt97.

### For the owner to decide
**Should `--withhold 1` come with a warning?** Twice, among several hundred thousand lists of mixed sizes, it let a chance relation through beside the true ones. One had 51-digit coefficients, and was "supported by 199 digits". That's near the one in a million that the rule against chance allows, so I don't count it as a bug.
