# Notes

## Open questions
1. Should `min` and `max` have a bound that catches a wrong period? With yearly ads for 50k to 60k, 51k to 61k, 52k to 62k, 54k to 64k, 55k to 65k, "70k or more" and "75k or more", and one for 50000 to 60000 an hour, only a quarter have no ceiling. So the mistyped ad is the upper quartile's ceiling, and for now that keeps its figure of "about 110,000,000".

## Rules that must always hold
1. Every distinct ad counts the same, however wide its range, and only toward pay that it allows.
2. An ad that's posted again counts once, and no other ad is lost.
3. An ad with no upper limit is never given one, and nor is an ad with no lower limit.
4. A median that the ads don't determine is labeled that way, and never shown as an estimate.
5. The ridges are in order of median, and no ridge hides another's highest peak.
6. My offer is converted as the ads are, and is marked at the same pay on every ridge.
7. Outside hourly pay, a point that may mark thousands is never silently read as decimals.
8. A median that hangs on a nearly even split is never shown as an estimate, and one that the ads fix to within 1% always is.
9. The limits on what my offer beats are true whatever each job really pays within its ad, and the estimate is never outside them.
10. Worded pay is read whole or not at all. No unknown word or spare figure is ever skipped.
11. Worded pay that's read gives the same figures and ridges as its limits would in `min`, `max` and `per`. Open-ended wording never gains a limit.
12. Every ad is used or counted as left out, exactly once, and every unread one is named.
13. The lower quartile is never above the upper, and an estimated median is never outside them.
14. The table and the picture give the same quartiles, and `--quartiles` changes no other figure.
15. A quartile has a figure exactly when the ads give it both a floor and a ceiling.
16. A line of headings is never counted as an ad.
17. Every estimated median, and every quartile that's drawn, has at least 6 pixels of line in view, solid or dotted.

## Other rules
- A `min` or `max` of 0 is no limit, as job boards export it. An ad with no limits is left out and counted, and so a role with only such ads isn't shown.
- Any other mistake in a row, except unread pay, stops the run with its line number. So do two ads in different currencies. A blank currency is taken to match, and that of an ad with no pay or unread pay doesn't count.
- A second line of headings is reported as that, even if it has another number of cells. If it isn't valid CSV, as when a byte-order mark comes before a quote, the run stops for that reason instead.
- A column that's used may not be repeated. Others may.
- An amount has at most four decimals, and no currency sign unless it's in worded pay. Commas may only mark thousands, and `k` means a thousand.
- A point may mark thousands if the amount is one to three digits (the first not 0), the point, and exactly three digits, with no `k`. So 85.125k, 85000.000 and 0.000 are read with decimals.
- Yearly pay is rounded to a whole unit, and has to be from 1 to a trillion, which keeps the arithmetic exact.
- `per` can also be hourly, daily, weekly, monthly, yearly or annual. Only hourly pay depends on `--hours`, and monthly and yearly pay don't depend on `--weeks`.
- In worded pay, the spaces between words may be missing, as in "upto" or "perhour". An amount has none inside it, so "80 k" is unread.
- A first figure with a `k` of its own doesn't share the second's. One that shares it is read as if it had it, so "85.500-90k" starts at 85,500.
- A period on a range's first figure alone, as in "$25/hr - $30", is unread.
- With `--pay`, a row's `per` is only read, and so only checked, if the text has a figure above 0 and no period.
- The Y of "X-Y+" isn't a limit, so 15,000, 1,000 and 5,000,000 don't apply to it. It still has to be a valid amount, and either 0 or at least X. Those three bounds apply to the rounded yearly limits.
- With `--pay`, a sign in the `currency` column means what it does in the text. That column doesn't bring in the bound of 5,000,000.
- With `--pay`, an ad with pay is unread if its own signs, codes and `currency` cell disagree. One whose figures leave no limit, such as "$0 GBP", still has no pay.
- "From X+", "starting at X+" and "at least X+" are floors of X.
- A digit of any script counts as a digit, so "８０k" is unread and not an ad with no pay.
- Unread ads are named once the whole file has been read, even if no ad has pay. A mistake in a row is reported alone, with `--list` too.
- The list and standard error show an ad's text on one line, with single spaces.
- Characters that can't be seen, such as zero-width spaces, are ignored in headings and cells.
- Names match whatever their case and spacing. A role is shown as its first ad spells it, and the picture cuts it at 44 columns.
- An ad with a blank employer is never a reposting.
- An ad that comes back with different pay is a new ad.
- An ad with no ceiling follows the role's other ads. No set part of it is kept open.
- A median is undetermined when half or more of the role's ads are open on one side.
- An even split leaves the median undetermined if the gap is more than 1% wide. An estimate in a narrower gap is the gap's middle.
- A nearly even split leaves it undetermined too. Take the lowest pay with 49% of the estimated weight below it and the highest with 51%, and move each within the median's limits. The split is nearly even if the higher is then more than 10% above the lower.
- An undetermined median is ordered by its one limit, or the middle of its two, and comes last if it has none. Roles that tie keep the file's order.
- An estimated median is shown to three digits, unless that would put it outside its limits.
- The lower quartile is the lowest pay with at least a quarter of the estimated weight at or below it, and the upper the lowest with three quarters. An even split doesn't leave one undetermined: it's the gap's lower end.
- The ads allow a quartile from that of their floors to that of their ceilings. It's worded within those limits as a median is within its own, and its line stands at the unrounded figure.
- A median's or a quartile's line is at least 6 pixels tall, even where its ridge is flat. If the ridges in front and the offer's marks leave less than that in view, it's also dotted over them.
- An offer beats only pay that's strictly lower. It surely beats an ad whose ceiling is below it, and may beat one that has no floor, or a floor below it.
- The limits on what an offer beats are those two parts of the role's distinct ads, with the lower rounded down and the higher up. If both are the same ads, there's one figure, rounded as the estimate is.
- The sharing stops after 1,000 rounds even if it hasn't settled.
- `--out` may not name the file of ads, or a file that holds exactly what was read, as it does after `< ads.csv` or `cat ads.csv |`.
