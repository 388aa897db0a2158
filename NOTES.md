# Notes

## Open questions about the spec

1. **Must a package fit under relegation too, to be committed?** The spec shows both cases but doesn't say which one binds. We took the safer reading: both have to fit.
2. **May a director commit a package that helps a period which is over the cap, but not by enough?** The spec says every affected period has to be within the cap, so no. If such a sale happens anyway, finance records it on the player.
3. **When does relegation happen?** At the end of the season that finance names as the current one, and the club stays down. Finance gives the lower revenue, the cut in the cap and each contract's cut in wages.
4. **Is a fee spread over at most five years, as the real leagues now require?** No. The spec says the contract's length, so a fee on an eight-year contract takes eight years.

## Rules that must always hold

1. A purchase fee is written off exactly once in total, through any extensions or sale.
2. A package is committed only if every period that it affects stays within the cap, with and without relegation. A period with no forecast never counts as within it.
3. An analyst's trial package never changes the club's real headroom.
4. Only a director commits a package, only once, and only as they last saw it.
5. A package fits at the lowest sale price that's quoted, and doesn't at a pound less.
6. Only the club's staff see its figures, and only finance sets the cap and the forecasts.
