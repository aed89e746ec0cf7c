# Notes

## Open questions
- **Does the ticket mean 38 relations for `sqrt2` to `sqrt100`, where it says 39?** Those 99 roots are multiples of 61 unrelated numbers, so 38 are shown. A 39th, `sqrt4 - 2 = 0`, needs a line `1`.

## Rules that must always hold
1. A relation is shown, however it was arrived at, only if exact arithmetic confirms it within the uncertainty of every digit that I supplied, including those withheld.
2. A relation's coefficients have no common factor, and aren't all zero.
3. The search never sees the withheld digits, so they are a fair test of what it finds.
4. Finding nothing is never presented as proof that no relation exists.
5. The search works in place on word arrays of fixed length, and stops before their precision is exhausted.
6. If I supply plenty of digits, a small relation among my numbers is found, even beside numbers that nearly cancel, and however large my numbers are or few digits I withhold.
7. Making relations smaller never loses one, and never invents one.
8. A built-in product's true value is always within one unit of the last place that it's given.
9. A formula says exactly what a relation confirmed on all my digits says.
10. Trying many constants doesn't let chance pass: random digits get a formula or a near miss less than once in 10,000 inputs.
11. My digits get the same answer whether I write them with an exponent or without.
12. In `linear`, random digits get a relation or a near miss less than once in 10,000 inputs, even beside numbers that nearly cancel.
13. No true relation is left out as chance unless chance could explain it.

## Other rules
The owner has settled these ten:
- A decimal is uncertain by one unit of its last place, and coefficients have no limit.
- "Plenty" in rule 6 means half as many searched digits again as the count of numbers times the digits of a coefficient, plus one for each number, plus six, in the least precise number. A relation counts as found if it follows from those shown. These stay as limits, which README.md describes: two or more wrong numbers, a tiny root, a lower degree that fits every digit, a needless factor, relations that contradict each other, a blank line or a comment after `\`, and no warning for withholding very few digits.
- The size at which the digits ran out is an estimate. It may differ by one from the full search's, so long as the same input gives the same output.
- A bound may read withheld digits, but only to skip a search that would show nothing.
- "Half its digits", below, refers to the relation that the search found, and not to the last exchange.
- Where only withheld digits tell a relation's forms apart, a near miss is right. A few likely forms go to the exact check first.
- A whole number's figures count toward a product's digits. Every figure that's written counts, so 0.050 has four and .050 has three.
- The earlier number on a list is the one that's used, even if it's the shorter. With `a = 3.14159265358979` and then `pi`, a formula has only a's digits.
- `1.5e3` is 1500 give or take 100, with two significant digits.
- A name such as `2.5e3` has to agree with its digits, as the name `2500.` does. `1e5` isn't a decimal, and is only a label.

What `linear` shows:
- The relations are independent, and every whole-number relation that follows from them is a sum of whole multiples of them.
- A relation's size is the sum of its coefficients' squares. None gets smaller by adding or subtracting another.
- Three things outrank those two rules. A relation is never given up for one that the digits don't confirm and support, or for one with under half its supporting digits. An exact relation counts as having unlimited digits. And a huge relation that goes on shrinking by next to nothing, at the edge of those digits, is left as it is after a few hundred tries.
- Relations come first, smallest first. For equal sizes, the greater coefficient goes first, at the first number of the input where they differ. Near misses and reports of finding nothing follow, in the order of their searches.

Exponents:
- If an exponent moves the point, a product's digits go by the figures of the number written out in the usual way, with a zero before the point only if it's below one. So `.5e-2` has four, as 0.005 does, `0.25e1` has two and `1.5e3` has four. With `e0`, the figures count as they're written.
- Only spaces may come before the `e`. A tab is refused there, as it is between groups of digits.

Products:
- A product is worked out from left to right, so `1/pi*e` is e/pi. Its numbers have no leading zeros, so `ln02` and `pi^01` are refused.
- It's a decimal even if its value is whole, so a relation with `sqrt4` isn't exact.

What `identify` shows:
- 24 significant digits identify any number that's made of 1 and at most two others on the standard list, with whole numbers under 100.
- On any list, the unknown is tried with 1 alone, then with 1 and each other number, then with 1 and each pair, and then with the whole list. The first formula is shown, or else the first near miss.
- A candidate from such a small group has to beat chance by the usual six digits, and by as many more as it takes to count the groups of its size.
- A formula has to account for five more of the unknown's own digits than it takes to write its coefficients, and a near miss five more of the searched ones. So `(-1 + zeta99)/705474` isn't shown for six digits that happen to fit it.
- A number counts as a combination of earlier ones if a search of the list, or of such small groups, confirms that. A relation that has it is rewritten without it, and has to be confirmed and supported again.
- A number on the list that's named 1 is the list's 1, and is exact. Giving only that makes a list of just 1, and not the standard one.

The rest:
- A relation's supporting digits are the powers of ten between its largest term and its total uncertainty, so its least precise number limits them.
- A confirmed relation is left out if chance could explain it. The digits that the search's last step fell, plus the withheld digits that it matches, have to come to six. So a decimal of under about eight digits shows nothing. For a linear relation, the fall counts only up to one more than the digits that cancel, less those of its coefficients.
- Digits that cancel only because some numbers nearly do aren't evidence. Beside such numbers, a candidate needs its fall, or else as many digits of each of its own numbers, beyond those that it takes to write. If it only measures one small gap in another, as `4*(x - 1) = 3*(zeta20 - 1)` does, it needs the fall.
- A candidate is also left out if one of its terms is no larger than the sum's uncertainty in the searched digits, since nothing supports that coefficient.
- A relation among whole numbers alone is exact, and is always shown if it's found.
- A candidate that fits the searched digits far better than chance, and that the withheld digits refute, is reported as such, without its coefficients. For a polynomial, the higher degrees are still tried, and the first such candidate is reported only if none of them shows a relation.
- If taking one number out of two near misses leaves a confirmed relation, that's shown in place of the second.
- By default a fifth of a decimal's significant digits are withheld, and at least one if it has two. A large number gives up no more than a fifth of its places, or eight digits if that's more. A `--withhold` that would leave a decimal none is refused.
- A relation's first coefficient is positive.
- Setting numbers aside makes the remaining relations larger. If that may have cost over a fifth of the coefficients' digits that a search of all the numbers would reach, they're all searched again before it says that it found nothing more. So they are if a confirmed relation was left out, and its fall is then measured from the smallest combination that isn't a relation.
- If a decimal with under half the digits of another stops the search, or is present when a confirmed relation is left out as chance, it's set aside and the search goes on without it. The other's digits count if they're after its point, or below the short one's first digit.
- If a search finds nothing, and its smallest numbers are below the largest by about half of the searched digits or more, those and the rest are also searched apart. The size at which the digits ran out is then the least of those searches'.
- If a search still finds nothing, its whole numbers are searched apart, and their relation is shown if it's six digits smaller than chance would give.
- Among over 50 numbers, once three relations have each needed a full search, the rest may be found in another order than the full search's. That can change which numbers are set aside.
- Degrees are tried from 1 up, and never beyond the number's count of significant digits.
- A number that can't be told from zero, such as 0 or 0.001, is refused, and so is a repeated name, or one that's a different number, as in `1 = 3.14`. A number with no name is x1, x2 and so on by its position, except that a bare 1 is called 1 and a product is its own name.
- In an equation, a name is put in parentheses unless it has only letters, digits and `_ . * / ^ ( )`. In a polynomial, it has to be one word that doesn't begin with a digit.
- Beside numbers that nearly cancel, a relation may fit the digits in several forms, such as with either of a pair. The one that's shortest to write is tried first, and the relation's least precise number is set aside. The result replaces the plain search's only if it has more relations, much smaller ones, or the same ones and more near misses.
- A refuted candidate that fits far better than chance is reported, shortcut or not. Only pure chance may go unreported.
