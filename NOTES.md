# Notes

## Open questions
- What should be named if a survey is confounded even once it's filled, and its whole options confound more? The whole options' failure takes the place only of a fit or of a *lower* failure, so the filled survey's names stand. The rest are named once those are mended.

## Rules that must always hold
1. An option that's unavailable has a share of exactly zero, and has no effect on the others.
2. A record that chose an unavailable option is never fitted, and I'm told its index. A sound record is never rejected.
3. If an attribute never differs within any menu, I'm told that it can't be estimated.
4. Predicted shares are between zero and one, and sum to one within rounding.
5. The weights that I get are at a peak of the likelihood of my records. If the records don't settle them, I get a failure and not a number.
6. In a menu of up to 10,000 options, adding one never raises another's share by more than 1e-15.
7. The units of my attributes, and the order of my records and options, don't change what's predicted.
8. If a fit succeeds, some record lists each option that its design gives a constant or puts in a nest.
9. A design is refused as `never_listed` only for names that no record lists, and I'm told every such member of a nest and every such held constant.
10. A sound record or menu whose factor is 0 changes no estimate, standard error or share.
11. Multiplying every factor by one positive number changes no fit or share, beyond rounding.
12. Splitting a named respondent's record into copies that divide its factor changes no estimate or standard error, beyond rounding.
13. Filling never changes a value that I gave.
14. A filled value lies between the smallest and the largest of the values that it's the mean of.
15. A survey with no gaps gets the same fit or failure, whether or not I ask for filling.
16. A held nest or constant adds next to no time for records whose menus don't have it.
17. A survey never gives a standard error to a parameter that only one person's records bear on.
18. Filled values never tell apart weights that the whole options show to be confounded.
19. An attribute that only its filled values make differ fails as never differing, unless its weight is held.

These hold for a survey's fit as for an ordinary one. There, the likelihood and the menus are those of the records with a positive factor, but any record can list an option. With filling, the likelihood is that of the filled records, while rule 3 goes by the values that I gave.

## Other rules
- Indexes of records and options count from 0.
- `fit` reports one kind of failure at a time: rejected records first, then no records, then a survey's gaps that can't be filled, then attributes that never differ, then mistakes in the design, then `never_listed`, and last the rest.
- `never_listed` gives the members of nests first, and then the options of held constants, in the order of the design's `constants`. A name that's both comes once, among the members. A constant that's held at 0 counts too.
- An unlisted option's constant that isn't held fails as `no_effect`.
- An attribute that never differs stops the fit, unless its weight is held. Leaving it out would predict, without a word, that changing it moves nobody.
- A rejected record stops the fit, so that nothing is dropped unseen.
- An attribute differs if two available options of one menu have unequal values, however close. A gap differs from nothing.
- An unavailable option's attributes are never read, so they may be missing or NaN.
- A record with one available option is accepted, and changes nothing. A menu with none has no shares, and is refused.
- Options of one name may share a menu. They have the same constant and nest, and a market's shares add them up.
- A dissimilarity is at most 1, and one that the records would push higher is returned as 1. Like a held parameter, it has no standard error.
- A dissimilarity that falls below 0.0001 counts as collapsed.
- A nested fit restarts once for each nest and once more, whatever the number of records. That's worth making a large fit about five times as slow as one climb. It doesn't try a grid of starts.
- Holding a dissimilarity at about 0.000001 or less can fail with `not_converged`, though the records settle the rest.
- Attributes count as confounded if they're proportional, or add up, to about five digits.
- An attribute is too extreme if one of its differences is 1e100 times the median one. A held weight is too, if its product with that median overflows or is small enough to lose digits, and so is a held dissimilarity below about 2e-308.
- An offset that a menu's options have in common costs a fit no precision, but it does cost shares some. If it's 1e12 times their differences, shares are good to about four digits.
- An ordinary fit's standard errors take the records as independent, so they're too small if one person made several of the choices. A survey's fit allows for that.
- A record with an old flaw and a bad factor is rejected once, for the old flaw. Likewise, a market names the first menu that's at fault, and its options before its factor.
- A flawed record or menu is refused even if every factor is 0.
- A factor or a total of -0.0 is 0, and not negative.
- Two available options of one name count as two of their nest's members meeting.
- Respondents' names are compared exactly, so a single space is a name, though the empty one isn't.
- In a survey, the median difference that decides what's too extreme counts each record by its factor.
- A survey whose likelihood is too flat for floats may fail as `not_converged`, whatever its factors.
- A survey fails as `not_converged` if all the records in which a nest's members meet come to under a ten-millionth of the largest factor, unless its dissimilarity is held.
- Expanding doesn't look at attributes. A record with bad attributes and a bad factor is refused for its factor.
- A refused expansion gives each name once, in the order in which the totals or the records first have it.
- An attribute that's only ever given for one option of each menu never differs.
- What the whole options tell apart is judged without the factors, and only if some gap is filled. An attribute whose differences there overflow a float is left out of that check.
- A gap is filled, or fails the fit, even if its attribute's weight is held.
- Options of one name in one menu each add their value to a mean, with the record's whole factor.
- Within a record, gaps come in the order of its options, and then of their attributes.
