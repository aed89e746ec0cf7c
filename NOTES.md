# Notes

## Open questions
- **Half of which digits?** I measure every exchange against the relation that the search found, and not the last exchange. So one of 100 digits can become one of 60, and then stays, though a smaller one of 35 exists. Measuring step by step would let a relation lose nearly all its digits.
- **What if only withheld digits can tell a relation's forms apart?** Say z is 1 + 10^-27, and a 30-place x is 3*z + 5. Its 24 searched digits fit 4*z + 4 just as well, so rules 3 and 6 clash, and I kept rule 3. A few likely forms go to the exact check, and if it refutes them all, that's a near miss. Should more be tried, at the cost of a weaker test?

## Rules that must always hold
1. A relation is shown, however it was arrived at, only if exact arithmetic confirms it within the uncertainty of every digit that I supplied, including those withheld.
2. A relation's coefficients have no common factor, and aren't all zero.
3. The search never sees the withheld digits, so they are a fair test of what it finds.
4. Finding nothing is never presented as proof that no relation exists.
5. The search works in place on word arrays of fixed length, and stops before their precision is exhausted.
6. If I supply plenty of digits, a small relation among my numbers is found, even beside numbers that nearly cancel.
7. Making relations smaller never loses one, and never invents one.

## Other rules
The owner has settled these four:
- A decimal is uncertain by one unit of its last place, and coefficients have no limit.
- "Plenty" in rule 6 means half as many searched digits again as the count of numbers times the digits of a coefficient, in the least precise number. A relation counts as found if it follows from those shown. Two or more wrong numbers, a tiny root, and a lower degree that fits every digit stay as limits, which README.md describes.
- The size at which the digits ran out is an estimate. It may differ by one from the full search's, so long as the same input gives the same output.
- A bound may read withheld digits, but only to skip a search that would show nothing.

What `linear` shows:
- The relations are independent, and every whole-number relation that follows from them is a sum of whole multiples of them.
- A relation's size is the sum of its coefficients' squares. None gets smaller by adding or subtracting another.
- Two things outrank those two rules. A relation is never given up for one that the digits don't confirm and support, or for one with under half its supporting digits. An exact relation counts as having unlimited digits.
- Relations come first, smallest first. For equal sizes, the greater coefficient goes first, at the first number of the input where they differ. Near misses and reports of finding nothing follow, in the order of their searches.

The rest:
- A relation's supporting digits are the powers of ten between its largest term and its total uncertainty, so its least precise number limits them.
- A confirmed relation is left out if chance could explain it. The digits that the search's last step fell, plus the withheld digits that it matches, have to come to six. So a decimal of under about eight digits shows nothing. Beside numbers that nearly cancel, the digits by which it beats chance count in place of that fall.
- A candidate is also left out if one of its terms is no larger than the sum's uncertainty in the searched digits, since nothing supports that coefficient.
- A relation among whole numbers alone is exact, and is always shown if it's found.
- A candidate that fits the searched digits far better than chance, and that the withheld digits refute, is reported as such, without its coefficients. For a polynomial, the higher degrees are still tried, and the first such candidate is reported only if none of them shows a relation.
- If taking one number out of two near misses leaves a confirmed relation, that's shown in place of the second.
- By default a fifth of a decimal's significant digits are withheld, and at least one if it has two. A large number gives up no more than a fifth of its places, or eight digits if that's more. A `--withhold` that would leave a decimal none is refused.
- A relation's first coefficient is positive.
- Setting numbers aside makes the remaining relations larger. If that may have cost over a fifth of the coefficients' digits that a search of all the numbers would reach, they're all searched again before it says that it found nothing more.
- If a decimal with under half the digits of another stops the search, or is present when a confirmed relation is left out as chance, it's set aside and the search goes on without it.
- If a search finds nothing, and its smallest numbers are below the largest by about half of the searched digits or more, those and the rest are also searched apart. The size at which the digits ran out is then the least of those searches'.
- Degrees are tried from 1 up, and never beyond the number's count of significant digits.
- A number that can't be told from zero, such as 0 or 0.001, is refused, and so is a repeated name, or one that's a different number, as in `1 = 3.14`. A number with no name is x1, x2 and so on by its position, except that a bare 1 is called 1.
- In an equation, a name is put in parentheses unless it has only letters, digits and `_ . * / ^ ( )`. In a polynomial, it has to be one word that doesn't begin with a digit.
- Beside numbers that nearly cancel, a relation may fit the digits in several forms, such as with either of a pair. The one that's shortest to write is tried first, and the relation's least precise number is set aside. The result replaces the plain search's only if it has more relations, much smaller ones, or the same ones and more near misses.
- A refuted candidate that fits far better than chance is reported, shortcut or not. Only pure chance may go unreported.
