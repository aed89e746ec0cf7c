# Notes

## Open questions
- **How uncertain is a decimal?** The spec doesn't say whether inputs are rounded or cut off. A decimal is taken to be within one unit of its last place, which covers both. A number with no point is exact.
- **How small is "small"?** No limit is set on coefficients. The search goes as far as the digits allow.

## Rules that must always hold
1. A relation is shown only if exact arithmetic confirms it within the uncertainty of every digit that I supplied, including those withheld.
2. A relation's coefficients have no common factor, and aren't all zero.
3. The search never sees the withheld digits, so they are a fair test of what it finds.
4. Finding nothing is never presented as proof that no relation exists.
5. The search works in place on word arrays of fixed length, and stops before their precision is exhausted.
6. If I supply plenty of digits, a small relation among my numbers is found.
