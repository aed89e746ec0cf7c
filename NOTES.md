# Notes

## Rules that must always hold
1. A relation is shown, however it was arrived at, only if exact arithmetic confirms it within the uncertainty of every digit that I supplied, including those withheld. A formula says exactly what such a relation says.
2. A relation's coefficients have no common factor, and aren't all zero.
3. The search never sees the withheld digits, so they are a fair test of what it finds. A bound may read them, but only to skip a search that would show nothing.
4. Finding nothing is never presented as proof that no relation exists.
5. The search works in place on word arrays of fixed length, and stops before their precision is exhausted.
6. If I supply plenty of digits, as README.md defines that, a small relation among my numbers is shown or follows from those shown. That holds beside numbers that nearly cancel, and however large my numbers are or few digits I withhold. The exceptions are in README.md's limits. One is that a relation that needs both of two close numbers can be missed, if a shorter number's searched digits reach only a few places past their gap.
7. Making relations smaller never loses one, and never invents one.
8. A built-in product's true value is always within one unit of the last place that it's given.
9. Random digits get a relation, a formula or a near miss less than once in 10,000 inputs, however many constants are tried, and even beside numbers that nearly cancel.
10. No true relation is left out as chance unless chance could explain it.
11. My digits get the same answer whether I write them with an exponent or without.

## Other rules

### Input
- A number that can't be told from zero, such as 0 or 0.001, is refused, and so is a repeated name.
- A number with no name is x1, x2 and so on by its position, except that a bare 1 is called 1.
- Spaces may come before an exponent's `e`, but not after it. A tab is refused there, as it is between groups of digits.
- By default, at least one digit is withheld from a decimal that has two significant digits. A large number gives up no more than a fifth of its places, or eight digits if that's more. A `--withhold` that would leave a decimal none is refused.
- A product is worked out from left to right, so `1/pi*e` is e/pi. Its numbers have no leading zeros, so `ln02` and `pi^01` are refused. It's a decimal even if its value is whole, so a relation with `sqrt4` isn't exact.
- Every figure that's written counts toward a product's digits, a whole number's too, so 0.050 has four and .050 has three. If an exponent moves the point, the number is written out with a zero before the point only if it's below one. So `.5e-2` has four figures, `0.25e1` has two and `1.5e3` has four. With `e0`, they count as they're written.

### Support and chance
- A relation's supporting digits are the powers of ten between its largest term and its total uncertainty, so its least precise number limits them.
- A confirmed relation is left out if chance could explain it. Its drop, which is how many digits smaller the search's last step made the sum, and the withheld digits that it matches have to come to six. So a decimal of under about eight digits shows nothing. For a linear relation, the drop counts only up to one more than the digits that cancel, less those of its coefficients.
- Beside numbers that nearly cancel, a candidate needs its drop, or else as many digits of each of its own numbers, beyond those that it takes to write. If it only measures one small gap in another, as `4*(x - 1) = 3*(zeta20 - 1)` does, it needs the drop.
- A candidate is also left out if one of its terms is no larger than the sum's uncertainty in the searched digits, since nothing supports that coefficient.
- A relation among whole numbers alone is always shown if it's found. If they have to be searched apart from the decimals, it has to be six digits smaller than chance would give.
- A near miss is reported, without its coefficients, whenever it fits the searched digits far better than chance, shortcut or not.

### How `linear` searches
- Setting numbers aside makes the remaining relations larger. If that may have cost over a fifth of the coefficients' digits that a search of all the numbers would reach, they're all searched again before it says that it found nothing more. They're also searched again if a confirmed relation was left out, and its drop is then measured from the smallest combination that isn't a relation.
- If a decimal with under half the digits of another stops the search, or is present when a confirmed relation is left out as chance, it's set aside and the search goes on without it. The other's digits count if they're after its point, or below the short one's first digit.
- If a search finds nothing, and its smallest numbers are below the largest by about half of the searched digits or more, those and the rest are also searched apart. The size at which the digits ran out is then the least of those searches'. If it still finds nothing, its whole numbers are searched apart.
- Among over 50 numbers, once three relations have each needed a full search, the rest may be found in another order than the full search's. That can change which numbers are set aside.
- If taking one number out of two near misses leaves a confirmed relation, that's shown in place of the second.
- Beside numbers that nearly cancel, a relation may fit the digits in several forms, such as with either of a pair. A few likely forms go to the exact check, with the one that's shortest to write first, and the relation's least precise number is set aside. The result replaces the plain search's only if it has more relations, much smaller ones, or the same ones and more near misses.

### What `linear` shows
- A relation's first coefficient is positive, and its size is the sum of its coefficients' squares.
- A relation is never given up for one that the digits don't confirm and support, or for one with under half the supporting digits of the relation that the search found. An exact relation counts as having unlimited digits. This outranks making the relations small, and making whole multiples of them cover all that follow.
- For equal sizes, the greater coefficient goes first, at the first number of the input where they differ. Near misses and reports of finding nothing come after the relations, in the order of their searches.
- A name is put in parentheses unless it has only letters, digits and `_ . * / ^ ( )`.

### What `polynomial` shows
- Degrees are tried from 1 up, and never beyond the number's count of significant digits.
- After a near miss, the higher degrees are still tried. The first near miss is reported only if none of them shows a relation.
- A name is put in parentheses unless it's one word that doesn't begin with a digit.

### What `identify` shows
- The unknown is tried with 1 alone, then with 1 and each other number, then with 1 and each pair, and then with the whole list. The first formula is shown, or else the first near miss.
- A candidate from such a small group has to beat chance by the usual six digits, and by as many more as it takes to count the groups of its size.
- A formula has to account for five more of the unknown's own digits than it takes to write its coefficients, and a near miss five more of the searched ones. So `(-1 + zeta99)/705474` isn't shown for six digits that happen to fit it.
- A number counts as a combination of earlier ones if a search of the list, or of such small groups, confirms that. A relation that has it is rewritten without it, and has to be confirmed and supported again.
- The earlier number on a list is used even if it's the shorter. With `a = 3.14159265358979` and then `pi`, a formula has only a's digits.
- A number on the list that's named 1 is the list's 1, and is exact. Giving only that makes a list of just 1, and not the standard one.
