# Notes

## Open questions
- **May a pocket go through the bottom layer?** The spec doesn't say. It may, and the item then rests on the drawer's floor. A base sheet that must stay whole is left out of the job's `layers`.
- **Does the minimum wall apply at the liner's edge, and inside one pocket,** as between a fork's tines? The spec only says "between them". Thin foam tears wherever it is, so it applies to both.
- **Should a notch avoid a knife's cutting edge?** An outline doesn't say which edge is sharp, so it doesn't, and the example's bread knife has its notch on the blade. A supervisor can steer the notch by giving a `balance` on the handle. The alternative is a field that marks the sharp edge.
- **Should the sheets allow for the width of the cut?** They don't. Lines are where the foam should end, so set the cutter's own offset, or add its kerf to `wall`.
- **May a notch move further from the balance point to make an item fit?** It doesn't. A 110 × 100 mm tin is "too large" for a 400 × 120 mm drawer, though it would fit with its notch on an end, 5 mm further away.
- **May a notch go in a hollow whose mouth is narrower than a finger?** It doesn't, though a finger could reach it from above. A nearly closed 200 mm frame has its notch outside, 108 mm from its balance point, and not inside at about 40 mm.
- **Should left-overs be tried at every whole degree?** They're tried every 15°, which is much quicker. Whole degrees would find one more pocket in roughly a tenth of overfull jobs.

## Rules that must always hold
1. Every item gets exactly one pocket, or is listed as left over with a true reason.
2. Pockets and notches leave at least the minimum wall of foam between them, to the liner's edge, and within one pocket.
3. Each pocket goes through the fewest layers that will hold its item's thickness.
4. Every item drops into its pocket the right way up, with the clearance all round.
5. Every pocket has a notch near the item's balance point, where a finger fits beside the item.
6. The sheets in a folder all come from one run, so the layers line up and match the checking picture.

## Other rules
- An item goes in the first listed drawer that's deep enough and has room. "Fewest layers" is counted in that drawer, from the top.
- The nesting is greedy, so "no room left" doesn't mean that no arrangement exists. Of eighteen strategies, the first that leaves the fewest items over wins, and what it leaves over is still tried at every 15° in the foam that remains. The same job always gives the same drawings.
- Items lie square to the drawer, unless steps of 15° place more of them. One that's too large for a drawer at each of a strategy's steps is tried there at every whole degree.
- An outline is taken to be square as it was drawn, unless a turn by whole degrees saves a tenth of its box. It's turned exactly to its smallest box if that places more items.
- An outline that crosses itself is refused, unless it only does so within a sliver about 0.05 mm wide, as at a fine point or where it overruns its start. The pocket goes around the sliver too.
- A notch is at the nearest place to the balance point that a finger can slide to along the outside of the outline, so it's beside the item even if that balances in mid-air, as tongs do. It may be on the opposite side instead, if that's at most half a finger further away.
- A notch is part of its pocket's cut, and is as deep.
- A pocket is about 0.1 mm larger all round than the clearance asks, so that rounding never makes it tight.
- Foam within one pocket that would be thinner than the wall, or held only by such a neck, is cut out.
- Pockets are numbered by drawer and then in the job's order of items, and no number repeats in a job.
- On the picture, a number's disc is in its notch and at least 8 mm wide, unless it would then reach over halfway to another notch.
- Every layer gets a sheet and every drawer a picture, even with no pockets. Every picture lists what's left over.
