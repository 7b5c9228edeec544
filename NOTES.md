# Notes

There are no open questions.

## Rules that must always hold
1. An option that's unavailable has a share of exactly zero, and has no effect on the others.
2. A record that chose an unavailable option stops the fit, and I'm told its index. A sound record is never rejected.
3. If an attribute never differs within any menu, the fit stops and I'm told that it can't be estimated, unless its weight is held. It differs only where I gave two available options of one menu unequal values, however close. So neither a gap nor the value that fills it makes anything differ.
4. Predicted shares are between zero and one, and sum to one within rounding.
5. The weights that I get are at a peak of the likelihood of my records. If the records don't settle them, I get a failure and not a number. See the [limit on flat likelihoods][flat].
6. In a menu of up to 10,000 options, adding one never raises another's share by more than 1e-15.
7. The units of my attributes, and the order of my records and options, don't change what's predicted, within the [limit on flat likelihoods][flat].
8. A fit succeeds only if some record lists each option that its design gives a constant or puts in a nest. `never_listed` names every member of a nest and every held constant that no record lists, and nothing else.
9. A sound record or menu whose factor is 0 changes no estimate, standard error or share.
10. Multiplying every factor by one positive number changes no fit or share, beyond rounding and the [limit on flat likelihoods][flat].
11. Splitting a named respondent's record into copies that divide its factor changes no estimate or standard error, beyond rounding and the [limit on flat likelihoods][flat].
12. Filling never changes a value that I gave, and a survey with no gaps gets the same fit or failure whether or not I ask for it.
13. A filled value lies between the smallest and the largest of the values that it's the mean of.
14. Filled values never tell apart weights that the whole options show to be confounded.
15. A survey never gives a standard error to a parameter that only one person's records bear on.
16. A held nest or constant adds next to no time for records whose menus don't have it.

These hold for a survey's fit as for an ordinary one. There, the likelihood and the menus are those of the records with a positive factor, but any record can list an option. With filling, the likelihood is that of the filled records.

[flat]: README.md#flat-likelihoods

## Other rules

### Records and menus
- Indexes of records and options count from 0.
- An unavailable option's attributes are never read, so they may be missing or NaN.
- A record with one available option is accepted, and changes nothing.
- Options of one name may share a menu. They have the same constant and nest, and count as that nest's members meeting. A market's shares add them up. Each adds its value to a gap's mean, with the record's whole factor.

### Failures
- A fit reports one kind of failure at a time: rejected records first, then no records, then a survey's gaps that can't be filled, then attributes that never differ, then mistakes in the design, then `never_listed`, and last the rest.
- `never_listed` gives the members of nests first, and then the options of held constants, in the order of the design's `constants`. A name that's both comes once, among the members. A constant that's held at 0 counts too.
- A refused market names the first menu that's at fault, and its options before its factor.
- A refused expansion gives each name once, in the order in which the totals or the records first have it.

### Nests
- A dissimilarity that the records would push above 1 is returned as 1. Like a held parameter, it has no standard error.
- A dissimilarity that falls below 0.0001 counts as collapsed.
- A nested fit makes all its restarts, whatever the number of records. That's worth making a large fit about five times as slow as one climb. It doesn't try a grid of starts.
- Holding a dissimilarity at about 0.000001 or less can fail with `not_converged`, though the records settle the rest.

### Precision
- Attributes count as confounded if they're proportional, or add up, to about five digits.
- An attribute is too extreme if one of its differences is 1e100 times the median one, which in a survey counts each record by its factor. A held weight is too, if its product with that median overflows or is small enough to lose digits, and so is a held dissimilarity below about 2e-308.
- An offset that a menu's options have in common costs a fit no precision, but it does cost shares some. If it's 1e12 times their differences, shares are good to about four digits.

### Surveys
- A factor or a total of -0.0 is 0, and not negative.
- Respondents' names are compared exactly, so a single space is a name.
- A survey fails as `not_converged` if all the records in which a nest's members meet come to under a ten-millionth of the largest factor, unless its dissimilarity is held.
- Expanding doesn't look at attributes. A record with bad attributes and a bad factor is refused for its factor.

### Gaps
- A gap is filled, or fails the fit, even if its attribute's weight is held.
- Within a record, gaps come in the order of its options, and then of their attributes.
- What the whole options tell apart is judged without the factors, and only if some gap is filled. An attribute whose differences there overflow a float is left out of that check.
- A survey that's confounded even once it's filled keeps those names, though its whole options may confound more. The rest are named once those are mended.
