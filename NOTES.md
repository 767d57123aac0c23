# Notes

## Open questions about the spec
- **Does a phrase run on from one page to the next?** For now it does within a manuscript, since sentences do, and never from one manuscript into another. A `?` place marks a lost leaf, and stops a phrase.
- **Are penalties counted as given, or from each place's likeliest reading?** For now as given. So if a place's likeliest reading has a penalty of 2, a phrase through it needs an allowance of at least 2.
- **Which reading is the likeliest when several share the lowest penalty?** For now the first one listed, so a match through any of the others is marked as a departure.

## Rules that must always hold
1. A phrase is found exactly when consecutive places offer its words, with penalties that add up to no more than the allowance.
2. Two rival readings of one place never count as neighbors.
3. Raising the allowance never loses a result.
4. Lower penalties always come first.
5. A result names the page that it's really on, and marks exactly the words that depart from the likeliest reading.
6. A damaged index is reported, and never gives a wrong answer.
7. A build that fails leaves the old index as it was.
