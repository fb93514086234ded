# Notes

## Open questions
- **What does a swap exchange?** SPEC.md says that it leaves each wheel on exactly one shelf, so here the two wheels trade shelves, and each keeps its owner.
- **Should the cave wait for absent players?** Here it doesn't. Days pass whenever the server runs, at a pace that its operator sets, and however long it's stopped, only one night passes.

## Rules that must always hold
1. My cheese's grade follows from its recorded conditions and care. Whose it is makes no difference.
2. Mold reaches my wheel only from a real source: its own starter culture, a neighbor's rind, the board under it, or a brush that picked it up.
3. Nobody moves, handles or sells my wheel but me, and it's swapped only on terms that I agreed to.
4. Every wheel in the cave is on exactly one shelf, and no shelf holds two.
5. What the judges say about my wheel really happened, on the days that they name.
6. A wheel that I promised is judged at that fair, as that style, and I'm paid for a wheel only once.
7. Whatever the server has confirmed is still there after a crash.
