# survey-weights

Computes each herding household's exact chance of being surveyed when it could be found at several camps, its weight, and weighted livestock totals.

    stet build
    tmp/main --plan example/plan.csv --sites example/sites.csv \
      --camps example/camps.csv --interviews example/interviews.csv

```
household  site  status   chance  weight  chance_decimal  weight_decimal  note
Bat        T1    counted  5/9     9/5       0.5555555556        1.800000
Bat        T2    repeat                                                   counted on line 2
Dorj       T2    counted  1/3     3         0.3333333333        3.000000
Tuya       C1    counted  1/2     2         0.5000000000        2.000000
Saran      O1    counted  4/9     9/4       0.4444444444        2.250000
Bold       X9    flagged                                                  the site isn't on the list of sites

total       sampled  weighted
households        4      9.05
sheep           740   1593.00
goats           315    672.00
horses           45     94.60
survey-weights: 1 interview flagged and given no weight
```

Bat's two camps are in Tariat, which is drawn 2 times in 3. Five of the six possible pairs of its sites include one of them, so Bat's chance is 2/3 × 5/6 = 5/9, and Bat stands for 9/5 households.

Add `--csv weights` or `--csv totals` to print one table as CSV. In a spreadsheet, import `chance` and `weight` as text, or 5/9 may become a date.

## The plan and the files
In each stratum, such as a province, a fixed number of districts is drawn. In each of those, a fixed number of sites is drawn. Every draw is **simple random, without replacement**. A household is reached if any of its camps is drawn.

| Option | Columns | One row for each |
|-|-|-|
| `--plan` | `stratum`, `districts_drawn`, `district`, `sites_drawn` | district, **drawn or not**. `districts_drawn` is the same throughout a stratum. If there are no strata, give every row the same one. |
| `--sites` | `site`, `district` | site that could have been drawn, **in every district** |
| `--camps` | `household`, `site` | site where a household could have been reached, including where it was |
| `--interviews` | `household`, `site`, and one for each kind of livestock, which can't be called `households` | interview |
| `--drawn`, which is optional | `site` | site that was really drawn, **even if nobody was found there** |

The files are CSV in UTF-8. No two districts, and no two sites, may share a name, so use codes where names repeat.

Every other column of the interviews is taken for livestock. If some aren't, such as `year` or `date`, name the kinds with `--livestock goats,sheep`. Their totals come in that order, and the other columns are ignored, also when a repeat is compared. Names match in any case, as headings do. One that's blank, given twice, not a column, or is `household`, `site` or `households` is refused.

The drawn sites have to be a sample that the plan could draw, or they're refused:
- Each is on the list of sites, and appears once.
- A district that has any of them has exactly `sites_drawn`.
- A stratum has exactly `districts_drawn` such districts. It may fall short by at most the number of its districts that draw no sites, since those can't show.

## Flags and warnings
An interview is flagged, and has no weight, if:
- its site isn't on the list of sites, or isn't one of the household's camps
- the plan draws nothing in its district or its stratum
- with `--drawn`, its site wasn't drawn
- without `--drawn`, the interviews that pass the first two checks come from more sites of its district, or more districts of its stratum, than the plan draws. All of the interviews there are flagged, until you give the drawn sites, remove the strays or correct the plan.

A household is counted at its first interview that isn't flagged, and its later ones are repeats. Its chance comes from all of its camps, drawn or not. You're warned if a repeat reports different livestock, or if a household has a camp that isn't on the list of sites. Such a camp adds nothing to its chance.

You're also warned of:
- households that have camps but no interview. If one is a misspelling of another, that other has lost a camp, and its weight may be too high.
- the first row in each file that has a line break inside quotes. That's harmless in a note, but stray quotes, such as ditto marks, hide the rows between them.
- two households, two listed sites, two districts or two strata whose names differ only in case, such as `Bat` and `bat`. They stay distinct, since codes may differ in that way.

**Other misspellings can go unnoticed.** A household that's listed and interviewed as both `Bat` and `Batt` counts twice, and a stratum that's spelled in two ways is two strata, with other chances.

| Exit code | Meaning |
|-|-|
| 0 | Nothing was amiss. |
| 1 | The results are printed, but have flags or warnings. Standard error sums them up, and the `note` column explains each one that's about an interview. |
| 2 | An option or a file is wrong, or the plan can't be carried out. There are no results. |
| 3 | The output couldn't be written. |

## What's proved, and what's tested
Proved, for a survey of any size, from the cells of the files to the exact results:
- **Input.** If the files are accepted, each district, site, camp and interview is as its row says, and none is added or lost. The kinds of livestock are those that were named, in that order, or else every column of the interviews that has a heading, besides `household` and `site`. Each draw is from all of the stratum's districts, or all of the district's sites.
- **Drawn sites.** If they're accepted, they are just those in their file, each on the list of sites, and they are a sample that the plan could draw. The check of their counts refuses no such sample.
- **Chances.** A counted interview has its own household's chance: the share of possible samples that include at least one of its camps. Each camp that's on the list of sites counts once, in its own district and stratum. That chance is above 0, and at most 1. All of this holds with or without `--drawn`.
- **Weights.** Each weight is exactly the reciprocal of its chance.
- **Flags.** An interview is flagged in just the cases listed above, and then has no weight. One sample could have produced all the interviews that aren't flagged. Without `--drawn`, nothing is flagged if one sample could have produced the whole survey. With it, an interview is flagged just if its site wasn't drawn or isn't one of the household's camps, whatever the other interviews are.
- **Counting once.** A household is counted at its first interview that isn't flagged, and at no other.
- **Totals.** There's one for the households, and one for each kind of livestock, from that kind's own counts. No two share a name. `sampled` is the sum of the counted interviews' amounts. Before it's rounded, `weighted` is exactly the sum of those amounts divided by their chances.

Most of these claims are together in [src/survey.stet](src/survey.stet). They rest on two definitions: [src/fieldwork.stet](src/fieldwork.stet) says what a possible sample is, for the flags, and [src/samples.stet](src/samples.stet) has formulas that count the samples, for the chances.

Only tested:
- That those formulas agree with listing the samples one by one.
- That the totals, averaged over every sample, are the true ones.
- Giving each option's file its own role, splitting the files into cells and `--livestock` into names, and otherwise which files are accepted or refused.
- That a survey with no strays prints the same with `--drawn` as without it.
- The reason that's given for a flag, the warnings and the exit codes.
- Lowest terms, rounding and printing, including that each number goes in its own row and column.

The tests list every sample of small generated countries, and check the chances, the flags and the printed results against that list, also when the interviews break the plan. A script checks a survey of 20,000 households by another method, and then again with `--drawn` and a stray at every camp that wasn't drawn. By hand, 250,000 households and as many sites took about 4 seconds and 500 MB.

The proofs are about runs that finish, and don't rule out a crash. Checked on every run: reducing a fraction leaves no remainder, no denominator is 0, and a household never uses more sites or districts than there are. A bug in one of those would stop the program.
