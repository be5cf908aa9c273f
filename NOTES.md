# Notes

## Open questions
- **May a pocket go through the bottom layer?** The spec doesn't say. It may, and the item then rests on the drawer's floor. A base sheet that must stay whole is left out of the job's `layers`.
- **Does the minimum wall apply at the liner's edge, and inside one pocket,** as between a fork's tines? The spec only says "between them". Thin foam tears wherever it is, so it applies to both.

## Rules that must always hold
1. Every item gets exactly one pocket, or is listed as left over.
2. Pockets and notches leave at least the minimum wall of foam between them, and to the liner's edge.
3. Each pocket goes through the fewest layers that will hold its item's thickness.
4. Every item drops into its pocket the right way up, with the clearance all round.
5. Every pocket has a notch near the item's balance point, where a finger fits beside the item.
6. The sheets in a folder all come from one run, so the layers line up and match the checking picture.
