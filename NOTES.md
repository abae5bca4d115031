# Notes

## Open questions
- **How are districts and sites drawn?** SPEC.md doesn't say. We take both stages to be simple random draws without replacement, within strata if the plan has any. A survey that drew districts in proportion to their size, or sites systematically, has other chances and can't be stated.
- **Who is flagged when the interviews only break the plan together?** If they come from more sites of a district, or more districts of a stratum, than the plan draws, nothing says which are the strays. We flag all of them in that district or stratum.
- **Which herd counts when a household's two interviews disagree?** We take the first in the file that isn't flagged, and warn.

## Rules that must always hold
1. A household's chance is exactly the chance that the plan draws at least one of its camps.
2. A household reached at two camps counts once, in its chance and in the totals.
3. Each weight is exactly the reciprocal of the chance.
4. An interview that the plan could never have produced is flagged, and adds nothing to any total.
5. Interviews that one sample could have produced are never flagged, and none of their households is left out.
6. The totals are fair: averaged over every sample that the plan could draw, they are the true totals of the households that it can reach.
