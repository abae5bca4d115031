# Reviews

## 2027-01-08, at 7b05ddc
**No bug found.**

What was tried, on the built program:
- 4,725 small random surveys, against a separate listing of every sample in exact fractions. Each ran with and without `--drawn`, whole and for each stratum, and they had strays, repeats, unlisted camps, empty districts and counts of 2^56. Every status, chance, weight, total, error and exit code agreed, including 264 negative variances. The owner's 23 cases pass too.
- Odd files: each separator, byte-order marks, other encodings and line ends, blank rows, stray quotes, control characters, odd numbers, the same rows twice, a file cut short, a link, a pipe, and the program's own output. Also odd values of `--stratum` and `--livestock`, and a full disk.
- Size: 250,000 households took 5 s and 470 MB, or 24 s with `--errors`. 12,000 with 60 kinds of livestock took 5 s with `--errors`.

### For the owner to decide
None of these breaks a stated rule, but each could hurt a user. The inputs are changes to example/, without Bold.

1. **A household that's spelled in two ways counts twice, with exit code 0.** Write the second Bat, in the camps and the interviews, with a Cyrillic В and а, or with a zero-width space after it. The names look the same, and the sheep go from 1593 to 2475. Likewise, `Zavhan` in one row of the plan moves Saran's chance from 4/9 to 5/9. Should names that look the same get a warning, as those that differ in case do?
2. **A province where nothing is drawn gets results, with exit code 0.** Add `Uvs,0,Sagil,2` to the plan, its sites S1 and S2, and the camp `Dorj,S1`. `--stratum Uvs` gives 3 households, from Dorj alone, though nobody who stays in Uvs could have been reached. `--errors` puts an interval around that, and doesn't warn of it either. Should a plan that can't reach some sites get a warning?
3. **One harmless note hides later ditto marks.** Give the camps a `note` column, with a note of two lines on line 2, and `"` on both of Saran's rows. Saran loses K2, and weighs 6 in place of 9/4. The warning names only line 2, so whoever checks it finds nothing wrong. Should it name or count every such row?
4. **Without `--drawn`, one stray takes out a province, and changes its neighbors.** A new household that camps and is interviewed at K1 takes the sheep from 1593 to 675. One at I1, in Zavkhan, gets Saran flagged, so `--stratum Arkhangai` drops from 1593 to 918, and its table has no flagged row to say why. Both exit with 1, but the warning doesn't say that Arkhangai is affected.
5. **The provinces add up to more than the nation.** Arkhangai has 1593 sheep and Zavkhan 675, but the nation has 1593. This is the open question in NOTES.md. Nothing in the output says that Saran is in both.
6. **`--errors` takes minutes on a national survey with no strata.** With 12,000 households, most of which use neighboring districts among 1,600, it took 92 s, against 4.5 s for a like survey in 21 strata. With four camps each, anywhere in 330 districts, it took 336 s. It took 44 s in 21 strata when all of them listed one site in common, a cause that README.md doesn't name. Without `--errors`, each took 0.3 s or less.
7. **Missing rows change the weights, with exit code 0.** Without the last row of the camps, Saran weighs 6 in place of 9/4. Without the site T4, Bat weighs 3/2 in place of 9/5. Giving the interviews as `--camps` too takes the sheep from 1593 to 3093. The files have no count to check against.
8. **A name such as `=1+1` goes into the CSV as it is,** and a spreadsheet may run it as a formula.

## 2027-01-08, at b912c3c
**One bug found.**

What was tried, on the built program, where the review above didn't look:
- 1,492 random surveys, most too large to list every sample of, with up to 14 districts in a stratum and many shared camps, against another formula in exact fractions. Rows and columns were shuffled, each file had its own separator, and names had separators, quotes or Mongolian script, or were words such as `site`. Every cell of both tables agreed, including 312 exact ties in rounding.
- 10,000 randomly damaged copies of example/. None crashed, and none printed results with exit code 2.
- Extra columns whose headings resemble the needed ones, other layouts of the camps, namesakes, and very long warnings.
- `--errors` on 12,000 interviews with unusual plans and households: a census, a near census, a variance of exactly 0, up to 12 camps each, and one household at every site in the nation. The slowest took 14 s.

### Bug: a good file is refused or misread if an extra heading has `district` or `site` after a comma
Run example/, without Bold, with this as `--drawn`:

    site;province, district
    T1;Arkhangai, Tariat
    T2;Arkhangai, Tariat
    C1;Arkhangai, Chuluut
    O1;Zavkhan, Otgon

- **Right answer:** 9.05 households and 1593 sheep, with exit code 0. NOTES.md says that cells may be separated by semicolons, and that extra columns are ignored. That's what it prints if the heading is `province, soum`, or is in quotes.
- **What it did:** exit code 2, and `drawn.csv:1: there's no column called site`. It's the same with tabs or bars.

It happens to other files too. Separate the sites, the camps or the interviews (with `--livestock sheep`) by semicolons, and add a column `address (province, district, site, season)`, with `x` in each row. Each is refused at line 2 with "a row has a different number of cells than the header", which is untrue.

In a less likely case, the results are wrong. With this as `--drawn`, the right answer is the same as above. The program flags all five interviews with "the site wasn't drawn", and prints totals of 0, with exit code 1. That breaks rule 5 of NOTES.md. With the heading `reserve district and site`, it's right.

    site;reserve district, site
    T1;Tariat, T3
    T2;Tariat, T4
    C1;Chuluut, C2
    O1;Otgon, O2

### For the owner to decide
These are besides the eight above. The inputs are again changes to example/, without Bold.

9. **Camps in a second column are dropped, with exit code 0.** Give the camps one row for each household, as `household,site,site_2`, and interview Bat only at T1. The sheep go from 1593 to 3345. A camp under a blank heading is dropped too, though the interviews refuse such a column. Should an ignored column of the camps that holds listed sites get a warning?
10. **Two households with one name become one.** Rename Saran to Bat, and the households go from 9.05 to 6.26. The only sign is "repeated with different livestock". With `--livestock camels`, which neither keeps, the exit code is 0. README.md asks for distinct names of districts and sites, but not of households.
11. **A whole province's interviews can be missing, with exit code 0.** Without Saran's rows, Zavkhan has no interview, and the sheep go from 1593 to 918, even though `--drawn` has a site there. Should a stratum, or a drawn district, with no interview get a warning?
12. **An interval can have no width, with exit code 0.** In a plan of one district, draw 2 sites of 100, and find one household at each, with no camels. The intervals are 100.00 to 100.00 households, and 0.00 to 0.00 camels. That follows the formula, but reads as certainty.
13. **A blank row in a file of one column isn't always skipped.** In the drawn sites, `,,` is skipped, but `;;` is refused as an unlisted site. So is `,,` if any site has a comma without quotes. The message names the line.
