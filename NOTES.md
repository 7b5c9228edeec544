# Notes

## Open questions
- Should an attribute that never differs stop the fit, or be left out of it? It stops the fit, and the failure names every such attribute. Leaving it out would predict, without a word, that changing it moves nobody. A caller can hold its weight at a value and fit the rest.
- Should a rejected record stop the fit, or be skipped? It stops the fit, and the failure lists every such record, so that nothing is dropped unseen.
- May the members of a nest compete less closely than other options? The spec says "more closely", so no: a dissimilarity is never above 1.
- How long should a nested fit look for a higher peak? It restarts once for each nest and once more, whatever the number of records, which makes a large fit about five times as slow as one climb. A grid of starts would miss fewer peaks of small surveys, and take several times as long again.
- Should a held constant be refused if no record lists its option? It's accepted, since it may be for an option that doesn't exist yet. So if its name is misspelled, the real option gets a constant of 0 unnoticed.

## Rules that must always hold
1. An option that's unavailable has a share of exactly zero, and has no effect on the others.
2. A record that chose an unavailable option is never fitted, and I'm told its index. A sound record is never rejected.
3. If an attribute never differs within any menu, I'm told that it can't be estimated.
4. Predicted shares are between zero and one, and sum to one within rounding.
5. The weights that I get are at a peak of the likelihood of my records. If the records don't settle them, I get a failure and not a number.
6. Adding an option never raises the share of another, but for rounding.
7. The units of my attributes, and the order of my records and options, don't change what's predicted.

## Other rules
- Indexes of records and options count from 0.
- `fit` reports one kind of failure at a time: rejected records first, then attributes that never differ, then mistakes in the design, and then the rest.
- An attribute differs if two available options of one menu have unequal values, however close.
- An unavailable option's attributes are never read, so they may be missing or NaN.
- A record with one available option is accepted, and changes nothing. A menu with none has no shares, and is refused.
- Options of one name may share a menu. They have the same constant and nest, and a market's shares add them up.
- A dissimilarity that the records would push above 1 is returned as 1. Like a held parameter, it has no standard error.
- A dissimilarity that falls below 0.0001 counts as collapsed.
- Holding a dissimilarity at about 0.000001 or less can fail with `not_converged`, though the records settle the rest.
- Attributes count as confounded if they're proportional, or add up, to about five digits.
- An attribute is too extreme if one of its differences is 1e100 times the median one. A held weight is too, if its product with that median overflows or is small enough to lose digits, and so is a held dissimilarity below about 2e-308.
- An offset that a menu's options have in common costs a fit no precision, but it does cost shares some. If it's 1e12 times their differences, shares are good to about four digits.
- Standard errors take the records as independent, so they're too small if one person made several of the choices.
