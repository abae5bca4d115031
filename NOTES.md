# Notes

## Rules that must always hold
1. A household's chance is exactly the chance that the plan draws at least one of its camps.
2. A household reached at two camps counts once, in its chance and in the totals.
3. Each weight is exactly the reciprocal of the chance.
4. An interview that the plan could never have produced is flagged, and adds nothing to any total. Given the drawn sites, no stray counts, and none costs another interview its place in the totals.
5. Interviews that one sample could have produced are never flagged, and none of their households is left out. If the drawn sites are given, it has to be that sample.
6. The totals are fair: averaged over every sample that the plan could draw, they are the true totals of the households that it can reach. With `--stratum`, that's those of them that have a camp there, so a household counts in each stratum where it camps, wherever it was interviewed.
7. The variances are fair: averaged over every sample that the plan could draw, and before rounding, each is exactly the true variance of its weighted total. If the plan gets the warning that errors may be too high, it's at least that.
8. Giving the drawn sites, choosing a stratum, asking for errors and getting a warning never change a counted household's chance or weight. Of those four, only the drawn sites can change an interview's status or flag, and only they and the stratum can change a total.
9. Whatever its ignored columns hold, a well-formed file is read as it was written, or refused as unclear.

## Other rules
- A survey that drew districts in proportion to their size, or sites systematically, has other chances and can't be stated.
- Names of households, sites, districts and strata must match exactly, including case, apart from spaces around them and whether a letter such as й is stored as one character or two. Headings match in any case, and kinds of livestock are printed in lower case.
- The columns that the interviews need include those that `--livestock` names. If two separators fit a file and agree, one that repeats no heading is preferred, and then the one that gives more columns. If none fits, the fault is reported under the one that finds the most needed headings, and then splits the most rows.
- A row is skipped if all of its cells are blank under the file's own separator, even above the headings. A file of one column is read by the first of comma, semicolon, bar and tab that fits it. That's usually the comma, and then a row of `,,` is skipped, but a row of `;;` is read as a name.
- No two columns can share a heading, even if they're ignored.
- `--livestock` is split at every comma, so it can't name a heading that has one.
- With `--stratum`, any camp on that stratum's list of sites brings a household in, even one that the plan can't draw. A flagged interview there doesn't.
- `--stratum` is checked after the files, so a fault in a file is reported first.
- Only the first fault in the drawn sites is reported: a site's, then a district's, then a stratum's.
- A count is a whole number from 0 to 2^56. A blank count is refused, and never taken for 0.
- A plan that draws more districts or sites than there are is refused. It may draw none, and a district with no sites still takes part in its stratum's draw.
- A site that's listed twice, or whose district isn't in the plan, is refused. A camp that's listed twice for a household counts once.
- Fewer sites or districts with interviews than the plan draws is not a fault, since a site may be empty. Weights aren't adjusted for households that didn't answer.
- A household that has camps but no interview adds nothing to the results.
- The warning about case gives ten names in all, each with all of its spellings: households first, then sites, districts and strata.
- Decimals are rounded once from the exact value, with ties to even: chances to 10 places, weights to 6, and totals and the five columns of `--errors` to 2. The first total is always the number of households.
- The warning about a negative variance names every such total, and not just ten.
- The warning that errors may be too high, like the one about sites that are never drawn, gives ten places in all, each as `stratum X` or `district Y`, since the two may share a name. A stratum's place in the plan's order is that of its first row.
- CSV output has names as they were given, in Unicode's composed form (NFC), so that it can be joined with the input.
- The plain table pads every row to its longest cell, so one very long fraction can make it far larger than the CSV.
