# Notes

## Open questions
None.

## Rules that must always hold
1. Every item gets exactly one pocket, or is listed as left over with a true reason.
2. Each pocket goes through the fewest layers that will hold its item's thickness.
3. Every item drops into its pocket the right way up, with the clearance all round.
4. Every pocket has a notch where a finger fits beside the item, near its balance point or the nearest safe place to that.
5. All of a drawer's pockets, whether kept, plugged or new, keep the wall and protect the fingertip. With their notches, they leave at least the minimum wall of foam between them, to the liner's edge with its round corners, and within one pocket. With each item in the middle of its pocket, no notch puts a fingertip within 5 mm of an edge that's marked sharp, on its own item or any other. Sliding in a new pocket, without turning, never brings a sharp edge nearer to its own fingertip than 4.5 mm less the `clearance`.
6. The sheets and the record in a folder all come from one run. So a drawer's layers line up, have the same edge, and match its checking picture.
7. A kept pocket never moves, changes shape or depth, or changes number, and no number is ever given to a second pocket. A kept layer's old cuts and its new ones are together exactly its usual sheet.
8. A run changes none of the files in the folder that it keeps, outside FOLDER.
9. Any record that a run saves can be kept with the same job, however its paths are written. One from before there was a `corner` can still be kept, with square drawers.

## Other rules

### Reading a job
- A `corner`, like any other length, may be a number in quotes.
- An outline that crosses itself is refused, unless it only does so within a sliver about 0.05 mm wide, as at a fine point or where it overruns its start. The pocket goes around the sliver too.
- A `sharp` that can't be read or draws no line is a mistake in the job. In one that draws some line, an M with nothing after it marks nothing, and a line of no length marks a sharp point.
- A `sharp` may stray from the outline's line inward or outward, and is allowed a further 0.04 mm, since curves are straightened.
- An item with a quantity of 0 is checked like any other, for its name, its `sharp` and a safe place.

### Pockets and notches
- A pocket's layers are counted from the top of the drawer that it's in. It may go through the bottom layer, and its item then rests on the drawer's floor. A base sheet that must stay whole is left out of the job's `layers`.
- A pocket is about 0.1 mm larger all round than the clearance asks, so that rounding never makes it tight.
- Foam within one pocket that would be thinner than the wall, or held only by such a neck, is cut out.
- A notch is part of its pocket's cut, and is as deep.
- A notch goes only where a finger can slide to along the outside of the outline, however far that is from the balance point. So it's beside the item even if that balances in mid-air, as tongs do, and it's never in a hollow whose mouth is narrower than a finger.
- Where a finger is wedged in a corner or at the end of a gap, its notch may stop up to about 0.7 mm short, or more with a wider finger than usual.
- The 5 mm from a sharp edge is measured straight, even across the item. For rounding, about 0.05 mm is added to it, and about 0.1 mm to the gap that sliding has to leave.
- If the nearest place fails for sliding, others are tried at most half a millimetre apart, except those within a hundredth of a finger of one that has failed.
- If the `clearance` is over 4.5 mm, a sliding edge may go into the fingertip's circle, but only by the excess.
- A notch never moves, or moves further, to squeeze more in. The limit on how far it moves has 0.035 mm added, for rounding.

### Nesting
- Of eighteen greedy strategies, the first that leaves the fewest items over wins, and what it leaves over is still tried at every 15° in the foam that remains. The same job always gives the same drawings.
- Items lie square to the drawer, unless steps of 15° place more of them. One that's too large for a drawer at each of a strategy's steps is tried there at every whole degree.
- An outline is taken to be square as it was drawn, unless a turn by whole degrees saves a tenth of its box. It's turned exactly to its smallest box if that places more items.
- The wall to a round corner is measured straight to the curve, so a radius that's more than the wall takes room from the pockets.
- Where the wall is too thin to keep a notch 5 mm from a neighbour's sharp edge, the pockets are set further apart. The notch doesn't move for that.

### Sheets and pictures
- The sheets make no allowance for the width of the cut. Lines are where the foam should end, so set the cutter's own offset, or add its kerf to `wall`.
- A layer with no pockets still gets a sheet, and an empty drawer a picture. Every picture lists what's left over.
- On the picture, a number's disc is in its notch and at least 8 mm wide, unless it would then reach over halfway to another notch.
- The picture's list leaves out plugged pockets, and has one line for a run of an item's numbers, whether they're kept or new. A plugged pocket's sharp edges aren't drawn.
- The record is removed before the drawings and saved after them, so a run that stops partway leaves no record beside an incomplete set. A run that keeps a folder while another is saving in it may find no record, and is then refused.

### Keeping liners
- Names are matched exactly, so case and spaces count.
- An outline or a `sharp` is unchanged if it's drawn through the same points in the same order, to the micrometre. A point that's halfway between two micrometres counts as either. A `balance` is unchanged if it's the same point, whether given or worked out.
- An item whose pockets were all in dropped drawers, or that had none, may change under its old name.
- A kept pocket stays in use even if its item can slide too far in it, so long as the item has some safe place. That's where its new pockets are notched.
- If a dropped drawer's name comes back in a later run, that's uncut foam.
- A drawer that the record has is kept even if it has no pockets, so its new cuts get `-new` sheets. A drawer with a new name gets none, though its pockets are listed as new.
- A record is damaged if its pockets go through the wrong layers or have numbers that don't rise or are above its highest, or if a drawer's radius is negative or over half its shorter side. Dropped drawers and their pockets get all of a record's checks too.
- FOLDER may be inside OLD, or OLD inside FOLDER.
