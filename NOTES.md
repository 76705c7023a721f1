# Notes

## Open questions
- SPEC.md gives no file formats, so the description and the log have formats of our own.
- The logs have no events for boats or operators, so their time has to be inferred from the pauses.
- SPEC.md doesn't say how much slower counts as slowing down.

## Rules that must always hold
1. A second lift before the road reopens belongs to the same closure.
2. An interrupted movement never enters the comparison of full travel times.
3. Movements that run together are never added twice to the time that the road was closed:
   machinery, operator and boat time add up to exactly that time.
4. A part isn't named as slowing because the weather got windier, or because it jammed once.
5. A part that is clearly getting slower is named, even if calmer weather hides it.
6. Where the log contradicts itself, I'm told, and that closure stays out of the figures.
