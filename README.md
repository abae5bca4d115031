# survey-weights

This command weights a survey of herding households. Such a survey draws districts and then campsites, but a household may use several camps, and the more it uses, the likelier it is to be found. Given the sampling plan, the list of sites, each household's camps and the interviews, the command works out each household's exact chance of being surveyed. It prints that chance, a weight that says how many households this one stands for, and the weighted totals of livestock.

## A first run
From the top of this project, build the program and run it on the small survey in [example/](example).

    stet build
    tmp/main --plan example/plan.csv --sites example/sites.csv \
      --camps example/camps.csv --interviews example/interviews.csv

```
household  site  status   chance  weight  chance_decimal  weight_decimal  note
Bat        T1    counted  5/9     9/5       0.5555555556        1.800000
Bat        T2    repeat                                                   counted on line 2
Dorj       T2    counted  1/3     3         0.3333333333        3.000000
Tuya       C1    counted  1/2     2         0.5000000000        2.000000
Saran      O1    counted  4/9     9/4       0.4444444444        2.250000
Bold       X9    flagged                                                  the site isn't on the list of sites

total       sampled  weighted
households        4      9.05
sheep           740   1593.00
goats           315    672.00
horses           45     94.60
survey-weights: 1 interview flagged and given no weight
```

The command exits with 1 here, because the example has a mistake on purpose. Bold was interviewed at X9, which isn't on the list of sites, so that interview is flagged and left out of the totals. The last line, which goes to standard error, says so. Without Bold's rows in the camps and the interviews, it exits with 0.

Bat was interviewed twice, and counts once. Bat's two camps are in Tariat, which is drawn 2 times in 3. Five of the six possible pairs of its sites include one of them, so Bat's chance is 2/3 × 5/6 = 5/9, and Bat stands for 9/5 households.

Add `--csv weights` or `--csv totals` to print one table as CSV. In a spreadsheet, import `chance` and `weight` as text, or 5/9 may become a date. Import the names as text too, since a spreadsheet may take one such as `=1+1` for a formula.

## The plan and the files
In each stratum, such as a province, a fixed number of districts is drawn. In each of those, a fixed number of sites is drawn. Every draw is **simple random, without replacement**. A household is reached if any of its camps is drawn.

| Option | Columns | One row for each |
|-|-|-|
| `--plan` | `stratum`, `districts_drawn`, `district`, `sites_drawn` | district, **drawn or not**. `districts_drawn` is the same throughout a stratum. If there are no strata, give every row the same one. |
| `--sites` | `site`, `district` | site that could have been drawn, **in every district** |
| `--camps` | `household`, `site` | site where a household could have been reached, including where it was |
| `--interviews` | `household`, `site`, and one for each kind of livestock, which can't be called `households` | interview |
| `--drawn`, which is optional | `site` | site that was really drawn, **even if nobody was found there** |

The files are CSV in UTF-8. No two districts, and no two sites, may share a name. **Households need distinct names too, or two are taken for one.** Use codes where names repeat.

Cells may be separated by commas, semicolons, tabs or bars. Each file is read by the separator that gives it the columns it needs, and gives every row a cell for each heading. If two do, and they disagree on a column that's used, the file is refused with `the separator is unclear`. Putting each heading in quotes settles that. In a file of one column, a name may have a comma without quotes.

Every other column of the interviews is taken for livestock. If some aren't, such as `year` or `date`, name the kinds with `--livestock goats,sheep`. Their totals come in that order, and the other columns are ignored, also when a repeat is compared. Names match in any case, as headings do. One that's blank, given twice, not a column, or is `household`, `site` or `households` is refused.

The drawn sites have to be a sample that the plan could draw, or they're refused:
- Each is on the list of sites, and appears once.
- A district that has any of them has exactly `sites_drawn`.
- A stratum has exactly `districts_drawn` such districts. It may fall short by at most the number of its districts that draw no sites, since those can't show.

## Standard errors and intervals
Add `--errors` to the command above, and the totals get five more columns. It does nothing with `--csv weights`.

```
total       sampled  weighted   variance  standard_error  cv_percent  low_95  high_95
households        4      9.05      10.51            3.24       35.82    4.00    15.40
sheep           740   1593.00  261075.98          510.96       32.08  740.00  2594.47
goats           315    672.00   51694.12          227.36       33.83  315.00  1117.63
horses           45     94.60    1063.92           32.62       34.48   45.00   158.53
survey-weights: 1 interview flagged and given no weight; errors may be too high, since some sites are never drawn together: stratum Zavkhan, district Chuluut, district Khangai, district Otgon, district Ider
```

**The errors cover only the luck of the draw.** They don't cover households that didn't answer, or counts that were misreported.

**A 95% interval is approximate,** and holds the truth less often when few districts are drawn. In simulated surveys that drew 5 districts of 16, a province's interval held it 85 to 88% of the time. An interval of no width isn't certainty: a sample that happens to find no camels gives 0.00 to 0.00.

`variance` is the Horvitz–Thompson estimate. For every ordered pair of counted households A and B, including each with itself, it adds

    A's amount × B's amount × (A's weight × B's weight − 1 / joint chance)

An amount is the household's count of that livestock, or 1 for `households`. The joint chance is the exact chance that one sample reaches both, from all of their listed camps.

| Column | What it is |
|-|-|
| `standard_error` | the square root of the variance |
| `cv_percent` | 100 × the standard error / the weighted total, or blank if that total is 0 |
| `low_95` | the weighted total − 1.96 standard errors, but never less than `sampled` |
| `high_95` | the weighted total + 1.96 standard errors |

Each of the five is rounded once from its exact value. There are two warnings:
- **negative variance.** In a small sample, a variance can come out below 0. It keeps its minus sign, even as `-0.00`, and the row's other four cells are blank.
- **errors may be too high.** The plan can draw two sites, but never together, so the variance is too high on average, often by far. That's so where a stratum draws 1 district and has two or more that draw sites, or where a district draws 1 site of two or more and its stratum draws anything. The first ten such places are named, strata first.

## Results for one province
Add `--stratum Zavkhan` to the first command, and the results are narrowed to that stratum of the plan.

```
household  site  status   chance  weight  chance_decimal  weight_decimal  note
Saran      O1    counted  4/9     9/4       0.4444444444        2.250000

total       sampled  weighted
households        1      2.25
sheep           300    675.00
goats            60    135.00
horses            8     18.00
survey-weights: 1 interview flagged and given no weight
```

The totals, and their errors, are those of the counted households that have a camp in the stratum, each with its whole herd, **wherever they were interviewed**. The table lists the interview at which each of them is counted, and every other interview that was held there. A site that isn't on the list of sites is in no stratum.

**Don't add up the provinces,** since a household counts in each one where it camps. Saran also camps at K2, so `--stratum Arkhangai` has the same row. Saran's weight allows for being reached at either camp, and Arkhangai's totals would be too low on average without it.

The files still describe the whole survey, and are checked in full. The warnings and the exit code are the whole survey's too, as with Bold's flag above, except that "negative variance" is about the totals that are printed. Case matters in the name, and spaces around it don't. A name that's blank, or isn't a stratum of the plan, is refused.

## Flags and warnings
An interview is flagged, and has no weight, if:
- its site isn't on the list of sites, or isn't one of the household's camps
- the plan draws nothing in its district or its stratum
- with `--drawn`, its site wasn't drawn
- without `--drawn`, the interviews that pass the first two checks come from more sites of its district, or more districts of its stratum, than the plan draws. All of the interviews there are flagged, until you give the drawn sites, remove the strays or correct the plan.

A household is counted at its first interview that isn't flagged, and its later ones are repeats. Its chance comes from all of its camps, drawn or not. You're warned if a repeat reports different livestock, or if a household has a camp that isn't on the list of sites. Such a camp adds nothing to its chance.

You're also warned of:
- households that have a listed site in an ignored column of the camps, headed or not, which isn't among their camps: `camps need a row each, but other columns have sites: Bat, Tuya`. Such a cell adds no camp, so the weight may be too high. If two separators fit the camps and agree, only one of the two readings is searched for such sites.
- households that have camps but no interview. If one is a misspelling of another, that other has lost a camp, and its weight may be too high.
- every row that has a line break inside quotes, by its first line, however many there are: `camps.csv:2: quotes join several lines into one row, also at 8, 15`. That's harmless in a note, but stray quotes, such as ditto marks, hide the rows between them.
- two households, two listed sites, two districts or two strata whose names differ only in case, such as `Bat` and `bat`. They stay distinct, since codes may differ in that way.
- strata where the plan can draw a site, but no interview was held: `strata with no interview: Zavkhan`. A repeat or a flagged interview counts as held, and `--drawn` makes no difference.
- sites that the plan can't draw, since the totals miss everyone who stays there: `the plan never draws some sites: stratum Uvs, district Ider`. It names each stratum that has sites and draws no districts, and then each district of the other strata that has sites and draws none.

The warnings above give only the first ten names, and those of places come in the plan's order. Each gives exit code 1, and none changes a status, a chance, a weight or a total.

**Other misspellings can go unnoticed.** A household that's listed and interviewed as both `Bat` and `Batt` counts twice, and a stratum that's spelled in two ways is two strata, with other chances.

**Other missing rows can still go unnoticed,** since the files have no counts to check against. Without the last of Saran's camps, Saran weighs 6 in place of 9/4. A site or a district that's left out changes the chances around it, and a household that's in neither the camps nor the interviews lowers the totals.

| Exit code | Meaning |
|-|-|
| 0 | Nothing was amiss. |
| 1 | The results are printed, but have flags or warnings. Standard error sums them up, and the `note` column explains each one that's about an interview in the table. |
| 2 | An option or a file is wrong, or the plan can't be carried out. There are no results. |
| 3 | The output couldn't be written. |

## Time and memory
These were measured on generated surveys with five kinds of livestock, in 21 strata of 16 districts. In those of 12,000 interviews, three households in ten use several districts.

| Survey | `--errors` | Seconds | Memory |
|-|-|-|-|
| 250,000 households, and as many sites | no | 6 to 8, or 4 with `--csv weights` | 500 MB |
| 12,000 interviews | no | 0.3 | 60 MB |
| 12,000 interviews, where most movers keep to their own stratum | yes | 5 to 6 | 60 MB |
| 12,000 interviews, where movers camp anywhere in the nation | yes | 21 to 25 | 60 MB |
| the same, with all 336 districts in one stratum | yes | 70 | 60 MB |

The time for `--errors` grows with the square of the number of households that use several districts and have a stratum in common.

## What's proved, and what's tested
The proofs take the files at their word. A missing camp or site, or a household under two names, gives wrong results that no proof rules out.

### Proved
These hold for a survey of any size, from the cells of the files to the exact results, before they're printed.
- **Input.** If the files are accepted, each district, site, camp and interview is as its row says, and none is added or lost. The kinds of livestock are those that were named, in that order, or else every column of the interviews that has a heading, besides `household` and `site`. Each draw is from all of the stratum's districts, or all of the district's sites.
- **Drawn sites.** If they're accepted, they are just those in their file, each on the list of sites, and they are a sample that the plan could draw. No such sample is refused for having too many or too few sites or districts.
- **Chances.** A counted interview has its own household's chance, by a formula for the chance that the plan draws at least one of its camps. That the formula is right is only tested. Each camp that's on the list of sites counts once, in its own district and stratum. The chance is above 0, and at most 1. All of this holds with or without `--drawn`.
- **Weights.** Each weight is exactly the reciprocal of its chance.
- **Flags.** An interview is flagged in just the cases listed above, and then has no weight. One sample could have produced all the interviews that aren't flagged. Without `--drawn`, nothing is flagged if one sample could have produced the whole survey. With it, an interview is flagged if, and only if, its site wasn't drawn or isn't one of the household's camps, whatever the other interviews are.
- **Counting once.** A household is counted at its first interview that isn't flagged, and at no other.
- **Totals.** There's one for the households, and one for each kind of livestock, from that kind's own counts. No two share a name. `sampled` is the sum of the counted interviews' amounts. Before it's rounded, `weighted` is exactly the sum of those amounts divided by their chances.
- **One stratum.** Choosing one changes no interview's status, chance or weight. The totals then add up just the counted households that have a camp at one of its sites. The rows that are picked for the table are each such household's counted interview and every interview that was held in the stratum, and no others.
- **Errors.** Given a total and a variance, each of the five columns is the nearest hundredth to what its rule says, with ties to even. A variance below 0 leaves the other four blank. Otherwise they all have a number, except for `cv_percent` where the total is 0. The variance itself is only tested.
- **Warnings.** Four of them find just what they should. Their order, wording and printing are only tested.
  - "camps need a row each" finds the households with a row in which a cell, other than the household's name, is a listed site that isn't one of their camps.
  - "strata with no interview" finds the strata where the plan can draw a site, and no interview was held at any of their sites.
  - "the plan never draws some sites" finds the places described above. Every listed site that's in none of them is in some sample.
  - "errors may be too high" finds the places described above. If there are none, any two sites that can be drawn are in some sample together.

The central claims are together in [src/survey.stet](src/survey.stet). They rest on two definitions: [src/samples.stet](src/samples.stet) says what a possible sample is, for the flags, and [src/chance_formula.stet](src/chance_formula.stet) has the formula for the chances. That formula counts samples as if sites were drawn in all of a household's districts, drawn or not, which makes the samples equally likely. Real samples may not be, so a chance isn't simply the share of them that reach the household.

The proofs are about runs that finish, and don't rule out a crash. These are checked as the program runs: reducing a fraction leaves no remainder, no denominator is 0, no joint chance that a variance needs is 0, and a household, or a pair of them, never uses more sites or districts than there are. A bug in one of those would stop the program.

### Only tested
No proof covers these:
- That the formula for the chances agrees with listing every sample, each with its own chance of being drawn.
- That the totals, averaged over every sample, are the true ones, for the whole survey and for a stratum.
- The joint chances and the variances, including a stratum's. Averaged over every sample, a variance is the true one, or at least that if errors may be too high.
- That the errors, which usually come from two very close bounds on the variance, are those of its exact value.
- That `--errors` changes no chance, weight, flag or total.
- Reading the options and the files: giving each file its own role, choosing its separator, splitting it into rows and cells, tidying the spaces and letters of names before they're compared, and reading the names after `--livestock` and `--stratum`.
- Which files are accepted or refused, beyond what's said above, and which fault is reported first.
- That a survey with no strays prints the same with `--drawn` as without it.
- The reason that's given for a flag, the other warnings and the exit codes.
- Lowest terms, rounding other than that of the errors, and printing, including that just the picked rows are printed, and each number goes in its own row and column.

The tests list every sample of small generated countries, and check the chances, the flags and the printed results against that list, also when the interviews break the plan. A script checks a survey of 20,000 households by another method, and then again with `--drawn` and a stray at every camp that wasn't drawn, and with a note of two lines on every camp. Another runs `--errors` on two surveys of 12,000 interviews, and checks one kind of livestock pair by pair. Both also check one stratum.
