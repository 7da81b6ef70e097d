# Notes

## Rules that must always hold
1. Every distinct ad counts the same, however wide its range, and only toward pay that it allows.
2. Every ad is used or counted as left out, exactly once. Only a reposting, an ad with no pay and an unread ad are left out, and every unread one is named.
3. A line of headings is never counted as an ad.
4. An ad that's open on one side is never given a limit there, however it's worded.
5. Outside hourly pay, a point that may mark thousands is never silently read as decimals.
6. Worded pay is read whole or not at all, with no unknown word or spare figure skipped. What's read gives the same figures and ridges as its limits would in `min`, `max` and `per`.
7. A median that the ads don't determine, or that hangs on a nearly even split, is labeled undetermined and never shown as an estimate. One that the ads fix to within 1% always has a figure.
8. A quartile has a figure exactly when the ads give it both a floor and a ceiling.
9. The lower quartile is never above the upper, and an estimated median is never outside them.
10. The table and the picture give the same quartiles, and `--quartiles` changes no other figure.
11. The ridges are in order of median, and no ridge hides another's highest peak.
12. Every estimated median, and every quartile that's drawn, has at least 6 pixels of line in view, even where its ridge is flat. If the ridges in front and the offer's marks leave less than that, the line is dotted over them.
13. My offer is converted as the ads are, and is marked at the same pay on every ridge.
14. The limits on what my offer beats are true whatever each job really pays within its ad, and the estimate is never outside them.

## Other rules

### The file
- A column that's used may not be repeated.
- Characters that can't be seen, such as zero-width spaces, are ignored in headings and cells.
- A second line of headings is reported as that, even if it has another number of cells. If it isn't valid CSV, as when a byte-order mark comes before a quote, the run stops for that reason instead.
- A mistake in a row is reported alone, with its line number. Unread ads are named only once the whole file has been read, and then even if no ad has pay.
- A blank currency is taken to match, and that of an ad with no pay or unread pay doesn't count.
- A role is shown as its first ad spells it, and the picture cuts it at 44 columns. A role whose ads are all left out isn't shown.

### Amounts
- A `min` or `max` of 0 is no limit, as job boards export it.
- An amount has at most four decimals, and no currency sign unless it's in worded pay. Commas may only mark thousands.
- A point may mark thousands if the amount is one to three digits (the first not 0), the point, and exactly three digits, with no `k`. So 85.125k, 85000.000 and 0.000 are read with decimals.
- `per` can also be hourly, daily, weekly, monthly, yearly or annual. Only hourly pay depends on `--hours`, and monthly and yearly pay don't depend on `--weeks`.
- Yearly pay is rounded to a whole unit, and has to be from 1 to a trillion, which keeps the arithmetic exact.

### Worded pay
- The spaces between words may be missing, as in "upto" or "perhour". An amount has none inside it, so "80 k" is unread.
- A digit of any script counts as a digit, so "８０k" is unread and not an ad with no pay.
- A first figure with a `k` of its own doesn't share the second's. One that shares it is read as if it had it, so "85.500-90k" starts at 85,500.
- A period on a range's first figure alone, as in "$25/hr - $30", is unread.
- A row's `per` is only read, and so only checked, if the text has a figure above 0 and no period.
- The bounds of 1,000, 15,000 and 5,000,000 apply to the rounded yearly limits. The Y of "X-Y+" isn't a limit, so it only has to be a valid amount, and either 0 or at least X.
- A sign in the `currency` column means what it does in the text, but that column doesn't bring in the bound of 5,000,000.
- Text whose figures leave no limit, such as "$0 GBP", has no pay, even if its currencies disagree.
- The list and standard error show an ad's text on one line, with single spaces.

### Figures
- The sharing stops after 1,000 rounds even if it hasn't settled.
- If the weight splits evenly across a gap, a median that has an estimate is the gap's middle, and a quartile is its lower end.
- An undetermined median is ordered by its one limit, or the middle of its two, and comes last if it has none. Roles that tie keep the file's order.
- The ads allow a quartile from that of their floors to that of their ceilings.
- An estimated median or quartile is shown to three digits, unless that would put it outside its limits. Its line stands at the unrounded figure.
- The limits on what an offer beats are parts of the role's distinct ads, with the lower rounded down and the higher up. If both are the same ads, there's one figure, rounded as the estimate is.
