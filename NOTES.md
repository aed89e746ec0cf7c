# Notes

## Open questions
- **How uncertain is a decimal?** The spec doesn't say whether inputs are rounded or cut off. A decimal is taken to be within one unit of its last place, which covers both. A number with no point is exact.
- **How small is "small"?** No limit is set on coefficients. The search goes as far as the digits allow. Where there are several relations, the later ones can be larger than they need be: five of 3 digits may be shown with 3, 4, 6, 8 and 3. Reducing them against each other would mend that, but would change what's printed for most inputs with several relations.
- **How many digits are "plenty"?** I took rule 6 to mean half as many searched digits again as the count of numbers times the digits of a coefficient, in the least precise number. A relation counts as found if it follows from those shown. Even then, there are three known gaps:
  - Two or more numbers have wrong digits, and the relation shares others with their near misses. Trying every set of suspects would find it, at a cost that grows steeply.
  - A small combination of long numbers is below a shorter number's uncertainty, and isn't zero. For example, `1` and a 200-place 1 + 10^-40 hide a relation between two numbers of 30 places. Leaving out one of the pair finds it.
  - A polynomial can be missed if one of a lower degree fits every digit too. And a number that's far below one needs more digits, since its higher powers add so little to the sum: a root of x^9 + 2798527313x - 1 is missed at 200 places, and found at 300.
- **Should the size at which "the digits ran out" be a sure bound?** It's an estimate, and can be several digits too high in the last two of those gaps, or for a root that's far above one. A sure bound would have to be much lower for such numbers.
- **How exactly must tuning keep the answers?** I took it to mean every byte, including which of several relations are shown and the estimate of where the digits ran out. So the full search still decides both whenever they're in doubt. If the estimate could be off by one, a search that finds nothing would nearly always take the shortcut, and be up to a hundred times as fast.
- **May a bound read the withheld digits?** I took rule 3 to be about whatever proposes a relation. One bound reads them to show that the exact check would refuse every candidate, so that the search can be skipped. It keeps no combinations, and can't propose one.

## Rules that must always hold
1. A relation is shown only if exact arithmetic confirms it within the uncertainty of every digit that I supplied, including those withheld.
2. A relation's coefficients have no common factor, and aren't all zero.
3. The search never sees the withheld digits, so they are a fair test of what it finds.
4. Finding nothing is never presented as proof that no relation exists.
5. The search works in place on word arrays of fixed length, and stops before their precision is exhausted.
6. If I supply plenty of digits, a small relation among my numbers is found.

## Other rules
- A relation's supporting digits are the powers of ten between its largest term and its total uncertainty, so its least precise number limits them.
- A confirmed relation is left out if chance could explain it. The digits that the search's last step fell, plus the withheld digits that it matches, have to come to six. So a decimal of under about eight digits shows nothing.
- A candidate is also left out if one of its terms is no larger than the sum's uncertainty in the searched digits, since nothing supports that coefficient.
- A relation among whole numbers alone is exact, and is always shown if it's found.
- A candidate that fits the searched digits far better than chance, and that the withheld digits refute, is reported as such, without its coefficients. For a polynomial, the higher degrees are still tried, and the first such candidate is reported only if none of them shows a relation.
- If taking one number out of two near misses leaves a confirmed relation, that's shown in place of the second.
- By default a fifth of a decimal's significant digits are withheld, and at least one if it has two. A large number gives up no more than a fifth of its places, or eight digits if that's more. A `--withhold` that would leave a decimal none is refused.
- The relations shown are independent, but needn't be the smallest such set. A relation's first coefficient is positive.
- Setting numbers aside makes the remaining relations larger. If that may have cost over a fifth of the coefficients' digits that a search of all the numbers would reach, they're all searched again before it says that it found nothing more.
- If a decimal with under half the digits of another stops the search, or is present when a confirmed relation is left out as chance, it's set aside and the search goes on without it.
- If a search finds nothing, and its smallest numbers are below the largest by about half of the searched digits or more, those and the rest are also searched apart. The size at which the digits ran out is then the least of those searches'.
- Degrees are tried from 1 up, and never beyond the number's count of significant digits.
- A number that can't be told from zero, such as 0 or 0.001, is refused, and so is a repeated name, or one that's a different number, as in `1 = 3.14`. A number with no name is x1, x2 and so on by its position, except that a bare 1 is called 1.
- In an equation, a name is put in parentheses unless it has only letters, digits and `_ . * / ^ ( )`. In a polynomial, it has to be one word that doesn't begin with a digit.
- A shortcut reports what the full search would, with two rare exceptions. The size at which the digits ran out may differ by one digit, in an estimated one report in 100,000. And a refuted candidate at the very edge of the digits, or one that's pure chance, may be reported as nothing found.
