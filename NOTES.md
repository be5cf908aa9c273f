# Notes

## Open questions
- **Should the 5 mm allow for an item sliding in its pocket?** It doesn't. It's measured with the item in the middle of its pocket, so a knife that slides can come nearer by the `clearance`, which is usually 1 mm.

## Rules that must always hold
1. Every item gets exactly one pocket, or is listed as left over with a true reason.
2. Pockets and notches leave at least the minimum wall of foam between them, to the liner's edge, and within one pocket.
3. Each pocket goes through the fewest layers that will hold its item's thickness.
4. Every item drops into its pocket the right way up, with the clearance all round.
5. Every pocket has a notch where a finger fits beside the item, near its balance point or the nearest safe place to that.
6. The sheets in a folder all come from one run, so the layers line up and match the checking picture.
7. No notch puts a fingertip within 5 mm of an edge that's marked sharp, on its own item or on any other in the drawer.

## Other rules
- An item goes in the first listed drawer that's deep enough and has room. "Fewest layers" is counted in that drawer, from the top.
- A pocket may go through the bottom layer, and its item then rests on the drawer's floor. A base sheet that must stay whole is left out of the job's `layers`.
- The sheets make no allowance for the width of the cut. Lines are where the foam should end, so set the cutter's own offset, or add its kerf to `wall`.
- The nesting is greedy, so "no room left" doesn't mean that no arrangement exists. Of eighteen strategies, the first that leaves the fewest items over wins, and what it leaves over is still tried at every 15° in the foam that remains. The same job always gives the same drawings.
- Items lie square to the drawer, unless steps of 15° place more of them. One that's too large for a drawer at each of a strategy's steps is tried there at every whole degree.
- An outline is taken to be square as it was drawn, unless a turn by whole degrees saves a tenth of its box. It's turned exactly to its smallest box if that places more items.
- An outline that crosses itself is refused, unless it only does so within a sliver about 0.05 mm wide, as at a fine point or where it overruns its start. The pocket goes around the sliver too.
- A notch is at the nearest safe place to the balance point that a finger can slide to along the outside of the outline, however far that is. So it's beside the item even if that balances in mid-air, as tongs do. It may be on the opposite side instead, if that's safe and at most half a finger further away.
- A notch moves from there only in a drawer that the item is otherwise too large for, even empty and at every whole degree. It goes to the nearest safe place that makes it fit, at most a finger further away (and 0.035 mm for rounding). That drawer then counts as one that the item fits, both for the first with room and for a left-over's reason. A notch never moves, or moves further, to squeeze more in.
- A notch doesn't go in a hollow whose mouth is narrower than a finger.
- A place is safe if the fingertip there is 5 mm from each of the item's sharp edges, measured straight, even across the item. About 0.05 mm is added, so that rounding never makes it less.
- Where the wall is too thin to keep a notch 5 mm from a neighbour's sharp edge, the pockets are set further apart. The notch doesn't move for that.
- It's a mistake in the job if `sharp` can't be read, draws no line, strays more than 2 mm from the outline's line, inward or outward, or leaves no safe place. That holds even if the quantity is 0. Straying is allowed a further 0.04 mm, since curves are straightened.
- In a `sharp` that draws some line, an M with nothing after it marks nothing, and a line of no length marks a sharp point.
- A notch is part of its pocket's cut, and is as deep.
- A pocket is about 0.1 mm larger all round than the clearance asks, so that rounding never makes it tight.
- Foam within one pocket that would be thinner than the wall, or held only by such a neck, is cut out.
- Pockets are numbered by drawer and then in the job's order of items, and no number repeats in a job.
- On the picture, a number's disc is in its notch and at least 8 mm wide, unless it would then reach over halfway to another notch.
- Sharp edges are red on the picture, and aren't on the cutting sheets.
- Every layer gets a sheet and every drawer a picture, even with no pockets. Every picture lists what's left over.
