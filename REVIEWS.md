# Reviews

## 2027-01-08, at 69bf41f

One bug, of speed. I saw no wrong number and no panic.

### Bug: a fit with many nest members takes minutes if the records are sorted

**Input.** A route survey of 5,000 trips. Each trip has five routes with names of their own, four of them in one nest, and 100 people chose among them. The 500,000 records come trip by trip, as a sorted file has them.

```stet
var rng = random.new(1)
var records = List<Record>(), members = List<Text>()
for trip in 0..5000 {
  options = List.filled_by(5, k => Option { name: "route {trip}-{k}", attributes: [rng.normal()] })
  for option in options[..4] { members.push(option.name) }
  for _ in 0..100 { records.push(Record { options, chosen: rng.below(5) }) }
}

design = Design {
  attributes: ["minutes"],
  nests: [Nest { name: "transit", members }],
  held: [(:dissimilarity("transit"), 0.6)],
}

fit = choices.fit(design, records)
```

**The right answer** is the fit in seconds. README.md gives about 5 seconds for a million records of five options, and these same records take 6 seconds once they're shuffled.

**What it did.** It took 206 seconds, and gave the same log-likelihood. The time grows with the square of the survey: with two nests, 1,000, 2,000 and 5,000 trips took 6, 32 and 213 seconds sorted, and 0.6, 1.3 and 4.5 shuffled. `fit_survey` does it too, with 56 seconds against 1.1 for 2,000 trips.

### For the owner to decide

Each of these follows the ticket, README.md or NOTES.md, but could hurt a user.

1. **Filling pulls the weights toward zero, and nothing says so.** I simulated 20,000 trips of three modes, whose minutes and dollars grow with the trip's length, and blanked 5% of the values at random. The true weights were -0.1 and -0.4. Dropping those records gave -0.098 and -0.399. Filling gave -0.074 ± 0.001 and -0.296 ± 0.006, which is 26% too small, though the trade-off was still right. README.md warns only about standard errors. Should it warn of this too?
2. **Filling can hide attributes that can't be told apart.** List the toll in both dollars and cents, and the fit fails as `confounded`. To the README's six records, add two with a toll of 4 and the cents blank, one for each choice. It then succeeds, with a weight of +1.10 for dollars and -0.016 for cents, which rests only on the filling. That's "as if typed", but it's the harm for which `never_differs` got an exception.
3. **That exception refuses a common kind of survey** (the open question in NOTES.md). With 1,000 records that give only the chosen mode's fare, the fit fails as `never_differs`, where the ticket says to go on as if the means were typed. Add one complete record, and it succeeds.
4. **Blank respondents count as one person.** Of 1,000 independent records, 20 had names. With `none` for the rest, the standard error was 0.051. With `""`, as a file's blank cell gives, it was 0.0055.
5. **A misspelled name in a prediction loses its constant without a word.** In one model, "bus" got a share of 0.50, and "Bus" got 0.82.
6. **A small nested fit can miss the highest peak.** With two nests, a held dissimilarity beat 4 of 340 fits of 30 records, by up to 0.59 in log-likelihood. It beat none of 598 fits of 100 records.

### What I tried

- 1,800 random fits against a separate model in Python. They were ordinary, survey and filled fits, with nests, held parameters, repeated names, ties, unavailable options and factors of 0. Peaks, log-likelihoods and standard errors agreed, and so did the filled values, to the last bit, and their order.
- 1,500 surveys built from known answers, and about 1,000 small ones with one nest. I checked each collapse and each `confounded` against a grid of held dissimilarities, and none was wrong. One flat likelihood got `not_converged`.
- 1,500 surveys that a combination of two attributes predicts perfectly. All failed as `unbounded`.
- Means and factors at the ends of the floats, an attribute named twice, and a design with no attributes.
- Times for menus of 10,000 options, 400 constants, 200 held nests and 20 free ones.
- `expand` and the shares of markets I only read, apart from running the demo.

## 2027-01-08, at 176caf2

A second look at the same code, where the first review didn't go. Two more bugs, both of speed. I saw no panic, and no number that breaks a rule. The first review's bug is still open.

### Bug: a fit with many held nests takes minutes to find one weight

**Input.** A shop sells 2,000 brands in two sizes, and each brand is a nest. Every dissimilarity is held at 0.6, so only the weight of price is estimated. Each of 100,000 shoppers saw three brands.

```stet
brands = 2000
nests = List.filled_by(brands, b => Nest { name: "brand {b}", members: ["{b} small", "{b} large"] })
truth = Model.new([("dollars", -1.0)], nests: nests.map(nest => (nest, 0.6)))

var rng = random.new(1)
records = List.filled_by(100_000, _ => {
  first = rng.below(brands - 2)
  names = nests[first..first + 3].flat_map(nest => nest.members)
  options = names.map(name => Option { name, attributes: [rng.normal()] })
  Record { options, chosen: rng.weighted(truth.shares(options)) else panic("shares") }
})

held = nests.map(nest => (Parameter.dissimilarity(nest.name), 0.6))
fit = choices.fit(Design { attributes: ["dollars"], nests, held }, records)
```

**The right answer** is the fit in about a second. With `brands = 3`, the prices and choices are the same, and it takes 0.4 seconds. README.md offers holding a dissimilarity as the way to a faster fit.

**What it did.** It took 180 seconds, and gave the same weight and log-likelihood to the last digit. 500 brands took 14 seconds, and 1,000 took 50.

Held constants do the same. With 2,000 zones whose constants are all held, 20,000 records of five zones took 33 seconds. The same numbers as one attribute, with its weight held at 1, gave the same fit in 0.1 seconds. README.md warns only of the memory that constants take.

### Bug: a market's shares are slowed by nests that aren't on its menus

**Input.** The `truth` above with `brands = 50_000`, as a large catalog has, and `truth.market_shares(menus)` for a million such menus of six options.

**The right answer** is the shares in a second or two, since each menu has just three nests. The same menus take 1.2 seconds if the same 100,000 names are all in one nest, and so do a million menus with three brands in all.

**What it did.** It took 99 seconds.

### For the owner to decide

Each of these follows README.md or NOTES.md, but could hurt a user.

1. **A survey's standard error is far too small for a parameter that rests on one person.** 200 people made 8 choices each, and only one of them was offered the ferry, whose true constant was 0. In four simulations, `fit_survey` gave it 0.15, -0.32, -0.64 and 1.34, each with an error of about 0.03. `fit` gave errors of about 0.85, which is right here. That's the README's formula, but its only safeguard counts the people in the whole survey.
2. **Rounding can give income a weight.** In 1,000 records, the car had the person's income, and the bus had `income / 12.0 * 12.0`. Those differ in the last bit for some people, so there was no `never_differs`, and the weight was -1.5e13 ± 3.8e13. That spoils predictions too: the car's share was 0.706 with an income of 50 on both options, and 0.716 with 0 on both.
3. **A placeholder for "no route" can give a false `confounded`.** In 2,000 records of four modes with constants, 70% of the options other than the first had 9999999 for both minutes and dollars, and were left available. The fit said that it couldn't tell parameters apart. With 999999, it gave the weight of minutes that leaving those options out gives.
4. **With several nests, `collapsed` can blame a nest that has a higher peak elsewhere.** That was 2 of 274 collapses, both with 200 records. In the worse one, holding the named nest at 0.1 beat holding it at 0.0001 by 0.18 in log-likelihood. README.md says that a peak can be missed, but not that this can show as a failure.
5. **Holding a weight makes a nested fit slower.** With 10,000 records of 60 plans, constants and one nest, it took 23 seconds with every weight free, and 97 with that of price held at its true value. Held 300 times too large, as a slip of units might do, it took 1.5 to 5 minutes for 5,000 records of 30 options.

### What I tried

- 3,000 calls of `expand` against exact fractions, with factors and totals out to the ends of the floats. All were within two units in the last place.
- 3,000 markets against a separate model in Python, 729 mixes of odd factors, and a newcomer in 20,000 menus with large offsets and tiny dissimilarities.
- 1,500 simulated surveys with two to six nests and up to 1,500 records. I checked the fits among the first 600 against holding the true dissimilarities, and none was beaten. For those of up to 500 records, I checked each collapse against a grid, and each `unbounded` against the options that nobody chose.
- 6,000 small surveys with one to three nests, refitted with the records reversed, the options reversed, and other units and factors. None changed its log-likelihood or its kind of failure.
- About 600 surveys of up to 30 options, with a baseline or a group that nobody chose, placeholders, or extreme held values. Every one with no bound failed as `unbounded`. A constant held at -999 on an option that people chose can give `confounded`, and a weight held at -100 or beyond can give `not_converged`. So did a dissimilarity held at 0.00001, twice, where NOTES.md says about 0.000001.
- The standard errors of 400 trade-offs, against refitting so that the trade-off is a weight of its own, and a nest of everything with a held weight, against its known answer.
