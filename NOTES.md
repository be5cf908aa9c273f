# Notes

## Open questions
None.

## Rules that must always hold
1. Every item gets exactly one pocket, or is listed as left over with a true reason.
2. Pockets and notches leave at least the minimum wall of foam between them, to the liner's edge with its round corners, and within one pocket.
3. Each pocket goes through the fewest layers that will hold its item's thickness.
4. Every item drops into its pocket the right way up, with the clearance all round.
5. Every pocket has a notch where a finger fits beside the item, near its balance point or the nearest safe place to that.
6. The sheets and the record in a folder all come from one run, so the layers line up and match the checking picture.
7. No notch puts a fingertip within 5 mm of an edge that's marked sharp, on its own item or on any other in the drawer. That's measured with each item in the middle of its pocket.
8. A kept pocket never moves, changes shape or depth, or changes number, and no number is ever given to a second pocket.
9. A kept layer's old cuts and its new ones are together exactly its usual sheet.
10. The wall and the 5 mm hold between all of a drawer's pockets: kept, plugged and new.
11. A run changes none of the files in the folder that it keeps, outside FOLDER.
12. Every layer of a drawer has the same edge, and its picture shows that edge.
13. A job whose drawers are all square gives the same list and drawings as before there was a `corner`, unless those break another of these rules. A record from then can still be kept, with square drawers.
14. Sliding in a new pocket, without turning, never brings a sharp edge nearer to its own fingertip than 4.5 mm less the `clearance`.
15. Any record that a run saves can be kept with the same job, however its paths are written.

## Other rules
- A copy that has no kept pocket goes in the first listed drawer that's deep enough and has room. "Fewest layers" is counted in that drawer, from the top.
- A pocket may go through the bottom layer, and its item then rests on the drawer's floor. A base sheet that must stay whole is left out of the job's `layers`.
- The sheets make no allowance for the width of the cut. Lines are where the foam should end, so set the cutter's own offset, or add its kerf to `wall`.
- The wall follows a round corner, measured straight to the curve, so a radius that's more than the wall takes room from the pockets. An item that would only fit if the corners were square is too large for that drawer, unless turning it or moving its notch makes it fit.
- The nesting is greedy, so "no room left" doesn't mean that no arrangement exists. Of eighteen strategies, the first that leaves the fewest items over wins, and what it leaves over is still tried at every 15° in the foam that remains. The same job always gives the same drawings.
- Items lie square to the drawer, unless steps of 15° place more of them. One that's too large for a drawer at each of a strategy's steps is tried there at every whole degree.
- An outline is taken to be square as it was drawn, unless a turn by whole degrees saves a tenth of its box. It's turned exactly to its smallest box if that places more items.
- An outline that crosses itself is refused, unless it only does so within a sliver about 0.05 mm wide, as at a fine point or where it overruns its start. The pocket goes around the sliver too.
- A notch is at the nearest safe place to the balance point that a finger can slide to along the outside of the outline, however far that is. So it's beside the item even if that balances in mid-air, as tongs do. It may be on the opposite side instead, if that's safe and at most half a finger further away.
- A notch moves from there only in a drawer that the item is otherwise too large for, even empty and at every whole degree. It goes to the nearest safe place that makes it fit, at most a finger further away (and 0.035 mm for rounding). That drawer then counts as one that the item fits, both for the first with room and for a left-over's reason. A notch never moves, or moves further, to squeeze more in.
- A notch doesn't go in a hollow whose mouth is narrower than a finger. A gap that's under half a millimetre wider than the finger may be passed over too.
- Where a finger is wedged in a corner or at the end of a gap, its notch may stop up to about 0.7 mm short, or more with a wider finger than usual.
- A place is safe if the fingertip there is 5 mm from each of the item's sharp edges, measured straight, even across the item. About 0.05 mm is added, so that rounding never makes it less. It also has to allow for sliding (README.md), where about 0.1 mm is added. If the nearest place fails for that, others are tried at most half a millimetre apart, except those within a hundredth of a finger of one that has failed.
- If the `clearance` is over 4.5 mm, a sliding edge may go into the fingertip's circle, but only by the excess.
- A kept pocket stays as it was cut, even if its item can slide too far in it. That item still takes it if it has some safe place, which is where its new pockets are notched.
- Where the wall is too thin to keep a notch 5 mm from a neighbour's sharp edge, the pockets are set further apart. The notch doesn't move for that.
- It's a mistake in the job if `sharp` can't be read, draws no line, strays more than 2 mm from the outline's line, inward or outward, or leaves no safe place. That holds even if the quantity is 0. Straying is allowed a further 0.04 mm, since curves are straightened.
- In a `sharp` that draws some line, an M with nothing after it marks nothing, and a line of no length marks a sharp point.
- A notch is part of its pocket's cut, and is as deep.
- A pocket is about 0.1 mm larger all round than the clearance asks, so that rounding never makes it tight.
- Foam within one pocket that would be thinner than the wall, or held only by such a neck, is cut out.
- New pockets are numbered by drawer and then in the job's order of items, on from the highest number that the kept record has ever used. Two runs that keep the same folder each go on from there, so only one of them should be cut.
- On the picture, a number's disc is in its notch and at least 8 mm wide, unless it would then reach over halfway to another notch.
- Sharp edges are red on the picture, and aren't on the cutting sheets.
- Every layer gets a sheet and every drawer a picture, even with no pockets. Every picture lists what's left over.
- A `corner`, like any other length, may be a number in quotes.
- Names are matched exactly, so case and spaces count. No two drawers or two items may share one, even with a quantity of 0, and a record in which they do is refused.
- An outline or a `sharp` is unchanged if it's drawn through the same points in the same order, to the micrometre, however the path is written. A point that's halfway between two micrometres counts as either. A `balance` is unchanged if it's the same point, whether given or worked out.
- An item whose pockets were all in dropped drawers, or that had none, may change under its old name.
- A dropped drawer is forgotten. If its name comes back in a later run, that's uncut foam.
- A drawer that the record has is kept even if it has no pockets, so its new cuts get `-new` sheets. A drawer with a new name gets none, though its pockets are listed as new.
- A record's pockets break the rules if they fail the check that every plan gets (README.md) other than for sliding, go through the wrong layers, or have numbers that don't rise or are above its highest. That goes for the pockets of dropped drawers too.
- A record is damaged if a drawer's radius is negative or over half its shorter side, even if that drawer is dropped.
- FOLDER may be inside OLD, or OLD inside FOLDER.
- The record is removed before the drawings and saved after them, so a run that stops partway leaves no record beside an incomplete set. A run that keeps a folder while another is saving in it may find no record, and is then refused.
- The picture's list leaves out plugged pockets, and has one line for a run of an item's numbers, whether they're kept or new. A plugged pocket's sharp edges aren't drawn.
