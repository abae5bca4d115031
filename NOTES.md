# Notes

## Rules that must always hold
1. A household's chance is exactly the chance that the plan draws at least one of its camps.
2. A household reached at two camps counts once, in its chance and in the totals.
3. Each weight is exactly the reciprocal of the chance.
4. An interview that the plan could never have produced is flagged, and adds nothing to any total.
5. Interviews that one sample could have produced are never flagged, and none of their households is left out. If the drawn sites are given, it has to be that sample.
6. The totals are fair: averaged over every sample that the plan could draw, they are the true totals of the households that it can reach. With `--stratum`, that's those of them that have a camp there.
7. Given the drawn sites, a stray never counts, and never costs another interview its place in the totals.
8. Giving the drawn sites never changes a counted household's chance or weight.
9. The variances are fair: averaged over every sample that the plan could draw, and before rounding, each is exactly the true variance of its weighted total. If the plan gets the warning that errors may be too high, it's at least that.
10. Asking for errors never changes a chance, a weight, a flag or a total.
11. Choosing a stratum never changes an interview's status, chance or weight.
12. A household counts in each stratum where it camps, wherever it was interviewed.
13. A warning never changes a status, a chance, a weight or a total.
14. Whatever its ignored columns hold, a well-formed file is read as it was written, or refused as unclear.

## Other rules
- Both stages are simple random draws without replacement, within strata. A survey that drew districts in proportion to their size, or sites systematically, has other chances and can't be stated.
- Where a household's herds disagree, the first in the file that isn't flagged counts, with a warning.
- Names of households, sites, districts and strata must match exactly, including case, apart from spaces around them and whether a letter such as й is stored as one character or two. Headings match in any case, and kinds of livestock are printed in lower case.
- The columns that the interviews need include those that `--livestock` names. If two separators fit a file and agree, one that repeats no heading is preferred, and then the one that gives more columns. If none fits, the fault is reported under the one that finds the most needed headings, and then splits the most rows.
- Blank rows are skipped, even above the headings. Any other row must have a cell for each heading. Extra columns are ignored, except in the interviews, where every one is livestock unless `--livestock` names the kinds. Even ignored columns can't share a heading.
- `--livestock` is split at every comma, so it can't name a heading that has one.
- With `--stratum`, any camp on that stratum's list of sites brings a household in, even one that the plan can't draw. A flagged interview there doesn't. Repeats and flagged interviews that were held elsewhere aren't listed, even for a household that camps there.
- `--stratum` is checked after the files, so a fault in a file is reported first.
- The drawn sites are refused unless the plan could draw them. Only the first fault is reported: a site's, then a district's, then a stratum's.
- A count is a whole number from 0 to 2^56. A blank count is refused, and never taken for 0.
- A plan that draws more districts or sites than there are is refused. It may draw none, and a district with no sites still takes part in its stratum's draw.
- A site that's listed twice, or whose district isn't in the plan, is refused. A camp that's listed twice for a household counts once.
- An interview that's impossible by itself doesn't count toward too many sites or districts.
- Fewer sites or districts with interviews than the plan draws is not a fault, since a site may be empty. Only a stratum with none at all gets a warning, and an interview at an unlisted site is held in no stratum. Weights aren't adjusted for households that didn't answer.
- A household that has camps but no interview adds nothing to the results. The warning names the first ten.
- The warning about case gives ten names in all, each with all of its spellings: households first, then sites, districts and strata.
- Decimals are rounded once from the exact value, with ties to even: chances to 10 places, weights to 6, and totals and the five columns of `--errors` to 2. The first total is always the number of households.
- The warning about a negative variance names every such total, and not just ten.
- The warning that errors may be too high, like the one about sites that are never drawn, gives ten places in all, each as `stratum X` or `district Y`, since the two may share a name. A stratum's place in the plan's order is that of its first row.
- CSV output has names as they were given, in Unicode's composed form (NFC), with no escaping of spreadsheet formulas, so that it can be joined with the input.
- The plain table pads every row to its longest cell, so one very long fraction can make it far larger than the CSV.
