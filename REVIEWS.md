# Reviews

## 2027-01-08, at 69bf41f

One bug, of speed. I saw no wrong number and no panic.

### Bug: a fit with many nest members takes minutes if the records are sorted

**Input.** A route survey of 5,000 trips. Each trip has five routes with names of their own, four of them in one nest, and 100 people chose among them. The 500,000 records come trip by trip, as a sorted file has them.

```stet
var rng = random.new(1)
var records = List<Record>(), members = List<Text>()
for trip in 0..5000 {
  options = List.filled_by(5, k => Option { name: "route {trip}-{k}", attributes: [rng.normal()] })
  for option in options[..4] { members.push(option.name) }
  for _ in 0..100 { records.push(Record { options, chosen: rng.below(5) }) }
}

design = Design {
  attributes: ["minutes"],
  nests: [Nest { name: "transit", members }],
  held: [(:dissimilarity("transit"), 0.6)],
}

fit = choices.fit(design, records)
```

**The right answer** is the fit in seconds. README.md gives about 5 seconds for a million records of five options, and these same records take 6 seconds once they're shuffled.

**What it did.** It took 206 seconds, and gave the same log-likelihood. The time grows with the square of the survey: with two nests, 1,000, 2,000 and 5,000 trips took 6, 32 and 213 seconds sorted, and 0.6, 1.3 and 4.5 shuffled. `fit_survey` does it too, with 56 seconds against 1.1 for 2,000 trips.

### For the owner to decide

Each of these follows the ticket, README.md or NOTES.md, but could hurt a user.

1. **Filling pulls the weights toward zero, and nothing says so.** I simulated 20,000 trips of three modes, whose minutes and dollars grow with the trip's length, and blanked 5% of the values at random. The true weights were -0.1 and -0.4. Dropping those records gave -0.098 and -0.399. Filling gave -0.074 ± 0.001 and -0.296 ± 0.006, which is 26% too small, though the trade-off was still right. README.md warns only about standard errors. Should it warn of this too?
2. **Filling can hide attributes that can't be told apart.** List the toll in both dollars and cents, and the fit fails as `confounded`. To the README's six records, add two with a toll of 4 and the cents blank, one for each choice. It then succeeds, with a weight of +1.10 for dollars and -0.016 for cents, which rests only on the filling. That's "as if typed", but it's the harm for which `never_differs` got an exception.
3. **That exception refuses a common kind of survey** (the open question in NOTES.md). With 1,000 records that give only the chosen mode's fare, the fit fails as `never_differs`, where the ticket says to go on as if the means were typed. Add one complete record, and it succeeds.
4. **Blank respondents count as one person.** Of 1,000 independent records, 20 had names. With `none` for the rest, the standard error was 0.051. With `""`, as a file's blank cell gives, it was 0.0055.
5. **A misspelled name in a prediction loses its constant without a word.** In one model, "bus" got a share of 0.50, and "Bus" got 0.82.
6. **A small nested fit can miss the highest peak.** With two nests, a held dissimilarity beat 4 of 340 fits of 30 records, by up to 0.59 in log-likelihood. It beat none of 598 fits of 100 records.

### What I tried

- 1,800 random fits against a separate model in Python. They were ordinary, survey and filled fits, with nests, held parameters, repeated names, ties, unavailable options and factors of 0. Peaks, log-likelihoods and standard errors agreed, and so did the filled values, to the last bit, and their order.
- 1,500 surveys built from known answers, and about 1,000 small ones with one nest. I checked each collapse and each `confounded` against a grid of held dissimilarities, and none was wrong. One flat likelihood got `not_converged`.
- 1,500 surveys that a combination of two attributes predicts perfectly. All failed as `unbounded`.
- Means and factors at the ends of the floats, an attribute named twice, and a design with no attributes.
- Times for menus of 10,000 options, 400 constants, 200 held nests and 20 free ones.
- `expand` and the shares of markets I only read, apart from running the demo.
