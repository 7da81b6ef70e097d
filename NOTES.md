# Notes

## Open questions
- **When is a median undetermined?** The spec doesn't say. Here it's when half or more of a role's ads have no ceiling, or half or more have no floor, or the weight splits evenly across a gap. That's stricter than a statistician's estimate, which would still name a figure. The split has to be exact, though. Ads for exactly 50k, exactly 100k, and 50k to 100k get "about 62,100", although under 2% of the weight lies between 58k and 86k. Ten ads for 40k to 50k, nine for 150k to 160k and one for 50k to 200k get "about 50,000", but "undetermined" if that one starts at 51k. Ads for exactly 50k, 170k to 190k, and 30k or more get "about 87,400", and would get 115,000 if the sharing ran longer. Should a nearly even split count too, say when the 49th and 51st percentiles are over 10% apart? That needs a threshold from the owner, and would take the figure from some roles that have one now.
- **How much of an ad with no ceiling should stay open?** Here it follows the role's other ads, so all but millionths of it can end up below their highest ceiling. Rule 3 is read as "never all of it". Keeping a set part open would mean inventing that part. But the part that does stay open comes mostly from the blur, and one ad can remove it. With two ads for 60k to 70k and four for 50k or more, an offer of 100k beats "83% to 100%". Add one for 50k to 200k and it beats ">99%", though the median is undetermined and the ads allow anything from 29% to 100%. Should "It beats" also give the limits that the ads allow, as a median does?
- **Where does an undetermined median go in the order?** Here, by its limits, and last if it has none.
- **Is an ad that comes back with different pay a reposting?** Here it isn't, since it may be another level of the same job.

## Rules that must always hold
1. Every distinct ad counts the same, however wide its range, and only toward pay that it allows.
2. An ad that's posted again counts once, and no other ad is lost.
3. An ad with no upper limit is never given one, and nor is an ad with no lower limit.
4. A median that the ads don't determine is labeled that way, and never shown as an estimate.
5. The ridges are in order of median, and no ridge hides another's highest peak.
6. My offer is converted as the ads are, and is marked at the same pay on every ridge.
7. Outside hourly pay, a point that may mark thousands is never silently read as decimals.

## Other rules
- A `min` or `max` of 0 is no limit, as job boards export it. An ad with no limits is left out and counted, and so a role with only such ads isn't shown.
- Any other mistake in a row stops the run with its line number. So do two different currencies. A blank currency is taken to match.
- A column that's used may not be repeated. Others may.
- An amount has no currency sign and at most four decimals. Commas may only mark thousands, and `k` means a thousand.
- A point may mark thousands if the amount is one to three digits (the first not 0), the point, and exactly three digits, with no `k`. So 85.125k, 85000.000 and 0.000 are read with decimals.
- Yearly pay is rounded to a whole unit, and has to be from 1 to a trillion, which keeps the arithmetic exact.
- `per` can also be hourly, daily, weekly, monthly, yearly or annual. Only hourly pay depends on `--hours`, and monthly and yearly pay don't depend on `--weeks`.
- Characters that can't be seen, such as zero-width spaces, are ignored in headings and cells.
- Names match whatever their case and spacing. A role is shown as its first ad spells it, and the picture cuts it at 44 columns.
- An ad with a blank employer is never a reposting.
- An even split leaves the median undetermined only if the gap is more than 1% wide. Otherwise it's the gap's middle.
- An undetermined median is ordered by its one limit, or the middle of its two. Roles that tie keep the file's order.
- An estimated median is shown to three digits, unless that would put it outside its limits.
- An offer beats only pay that's strictly lower.
- The sharing stops after 1,000 rounds even if it hasn't settled.
- `--out` may not name the file of ads, or a file that holds exactly what was read, as it does after `< ads.csv` or `cat ads.csv |`.
