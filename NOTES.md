# Notes

## Open questions
- **When is a median undetermined?** The spec doesn't say. Here it's when half or more of a role's ads have no ceiling, or half or more have no floor, or the weight splits evenly across a gap. That's stricter than a statistician's estimate, which would still name a figure.
- **Where does an undetermined median go in the order?** Here, by the figure in its label, and last if it has none.
- **Is an ad that comes back with different pay a reposting?** Here it isn't, since it may be another level of the same job.

## Rules that must always hold
1. Every distinct ad counts the same, however wide its range, and only toward pay that it allows.
2. An ad that's posted again counts once, and no other ad is lost.
3. An ad with no upper limit is never given one.
4. A median that the ads don't determine is labeled that way, and never shown as an estimate.
5. The ridges are in order of median, and no ridge hides another's highest peak.
6. My offer is converted as the ads are, and is marked at the same pay on every ridge.
