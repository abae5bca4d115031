# Reviews

## 2027-01-08, at 7b05ddc
**No bug found.**

What was tried, on the built program:
- 4,725 small random surveys, against a separate listing of every sample in exact fractions. Each ran with and without `--drawn`, whole and for each stratum, and they had strays, repeats, unlisted camps, empty districts and counts of 2^56. Every status, chance, weight, total, error and exit code agreed, including 264 negative variances. The owner's 23 cases pass too.
- Odd files: each separator, byte-order marks, other encodings and line ends, blank rows, stray quotes, control characters, odd numbers, the same rows twice, a file cut short, a link, a pipe, and the program's own output. Also odd values of `--stratum` and `--livestock`, and a full disk.
- Size: 250,000 households took 5 s and 470 MB, or 24 s with `--errors`. 12,000 with 60 kinds of livestock took 5 s with `--errors`.

### For the owner to decide
None of these breaks a stated rule, but each could hurt a user. The inputs are changes to example/, without Bold.

1. **A household that's spelled in two ways counts twice, with exit code 0.** Write the second Bat, in the camps and the interviews, with a Cyrillic В and а, or with a zero-width space after it. The names look the same, and the sheep go from 1593 to 2475. Likewise, `Zavhan` in one row of the plan moves Saran's chance from 4/9 to 5/9. Should names that look the same get a warning, as those that differ in case do?
2. **A province where nothing is drawn gets results, with exit code 0.** Add `Uvs,0,Sagil,2` to the plan, its sites S1 and S2, and the camp `Dorj,S1`. `--stratum Uvs` gives 3 households, from Dorj alone, though nobody who stays in Uvs could have been reached. `--errors` puts an interval around that, and doesn't warn of it either. Should a plan that can't reach some sites get a warning?
3. **One harmless note hides later ditto marks.** Give the camps a `note` column, with a note of two lines on line 2, and `"` on both of Saran's rows. Saran loses K2, and weighs 6 in place of 9/4. The warning names only line 2, so whoever checks it finds nothing wrong. Should it name or count every such row?
4. **Without `--drawn`, one stray takes out a province, and changes its neighbors.** A new household that camps and is interviewed at K1 takes the sheep from 1593 to 675. One at I1, in Zavkhan, gets Saran flagged, so `--stratum Arkhangai` drops from 1593 to 918, and its table has no flagged row to say why. Both exit with 1, but the warning doesn't say that Arkhangai is affected.
5. **The provinces add up to more than the nation.** Arkhangai has 1593 sheep and Zavkhan 675, but the nation has 1593. This is the open question in NOTES.md. Nothing in the output says that Saran is in both.
6. **`--errors` takes minutes on a national survey with no strata.** With 12,000 households, most of which use neighboring districts among 1,600, it took 92 s, against 4.5 s for a like survey in 21 strata. With four camps each, anywhere in 330 districts, it took 336 s. It took 44 s in 21 strata when all of them listed one site in common, a cause that README.md doesn't name. Without `--errors`, each took 0.3 s or less.
7. **Missing rows change the weights, with exit code 0.** Without the last row of the camps, Saran weighs 6 in place of 9/4. Without the site T4, Bat weighs 3/2 in place of 9/5. Giving the interviews as `--camps` too takes the sheep from 1593 to 3093. The files have no count to check against.
8. **A name such as `=1+1` goes into the CSV as it is,** and a spreadsheet may run it as a formula.
