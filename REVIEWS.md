# Reviews

## 2027-01-08, at df1ab24

### Bug: a plate that just misses a circular drawer makes a small job take minutes

```json
{"drawers": [
  {"name": "A", "width": 300, "length": 300, "corner": 150, "layers": [10]},
  {"name": "B", "width": 300, "length": 300, "corner": 150, "layers": [10]},
  {"name": "C", "width": 300, "length": 300, "corner": 150, "layers": [10]},
  {"name": "D", "width": 300, "length": 300, "corner": 150, "layers": [10]},
  {"name": "E", "width": 300, "length": 300, "corner": 150, "layers": [10]},
  {"name": "F", "width": 300, "length": 300, "corner": 150, "layers": [10]}],
 "items": [
  {"name": "Plate", "thickness": 10, "outline": "M 0,0 A 134.5,134.5 0 0 1 269,0 A 134.5,134.5 0 0 1 0,0 Z"},
  {"name": "Ring", "thickness": 10, "quantity": 50, "outline": "M 0,0 A 40,40 0 0 1 80,0 A 40,40 0 0 1 0,0 Z"}]}
```

- **Right answer:** 42 rings placed, and 8 rings and the plate left over, within a few seconds. Without the plate, the job gives the same sheets in 0.3 s. README.md keeps "about a minute, or several" for a thousand items in fifty drawers, and a `corner` of half the side is allowed.
- **What it did:** it gave that list after 3 minutes, and 8 minutes of CPU time on four cores, with nothing printed meanwhile.
- **Nearby jobs:** a 270 mm plate takes 40 s, a 275 mm one 5 s, and a 268 mm one, which fits, 0.4 s. With one drawer, the job takes 31 s, or 4 s if the rings are left out too. Single triangles that were close to the limit of a circular drawer took up to 6 s.

I found no wrong answer, broken wall or panic.

### For the owner to decide

Each of these is as README.md or NOTES.md says, but could hurt a user. I saw each one.

1. **Should a run replace a record that it wasn't asked to keep?** Run a job into a FOLDER that holds the record of liners that are already cut, and leave out `--keep`. That record and its sheets are replaced, with exit code 0 and no warning. After a change of kit, the job alone can't make them again. They're removed before anything is saved, so a run that then exits with 3 leaves no record at all.
2. **Should keeping an out-of-date folder be noticed?** Cut a knife from folder `a`, and add a 300 × 25 mm steel with `--keep a`. Then keep `a` again, by mistake, to add a 250 × 80 mm tin. Both runs exit with 0, both new pockets are number 2, and the tin's `-new` sheet cuts through the steel's pocket.
3. **Should a first run warn of two items that share a name?** It accepts them, so the foam gets cut. Every later `--keep` then refuses that record ("two items in the record share this name"), even after one is renamed in the job.
4. **Should a mistyped drawer name lose the drawer?** With `--keep`, a name in the wrong case drops it. The list says "Dropped", but the exit code is 0. If the name is mended and that run is kept in turn, the drawer is uncut foam and its items get new numbers.
5. **Should a large `clearance` be limited, or warned of, where there's a sharp edge?** You settled that the 5 mm is measured with the item in the middle of its pocket, when the usual play was 1 mm. With a `clearance` of 5, a 200 × 20 mm knife with the `sharp` `M 60,0 H 200 V 20 H 60` still gets its fingertip 5.05 mm from the edge, and has 5 mm of play.

### What I tried

- About 7,000 random jobs of combs, spirals, rings, stars and slivers, with random margins, corners and sharp edges. Each that was accepted was then kept through a change of kit. The only refusals were for a sharp edge that left no safe place.
- 550 more, measured by test/measure.py's geometry, which I adapted to these shapes. Its estimate of the nearest place for a notch disagreed on 58, and a search all around the outline bore the program out on each of those.
- For about 2,300 items, the smallest round-cornered drawer that takes it. Slightly larger, wider or squarer drawers always took it too.
- The limits of `corner`, compact and retraced paths, names with markup and in other scripts, a byte-order mark, and a job through a pipe. Outlines of up to 20,000 points, and keeping a 120 MB record of 1,000 pockets, took seconds.
- FOLDER as OLD through a link or `..`, FOLDER inside OLD, a linked record, a record cut short, a record given as the job, a full standard output, and eight runs at once into one folder.
- A rendered picture of a round drawer with plugged pockets.

## 2027-01-08, a second review, at 29f0dca

### Bug 1: a narrow blade can slide into its own notch, right under the fingertip

```json
{"drawers": [{"name": "Top", "width": 400, "length": 300, "layers": [10]}],
 "items": [{"name": "Blade", "thickness": 2,
   "outline": "M 0,3 H 5 V 0 H 100 V 10 H 5 V 7 H 0 Z", "sharp": "M 5,0 H 100 V 10 H 5"}]}
```

- **Right answer:** with the usual margins, the sharp edge stays about 4 mm from the fingertip wherever the blade lies. README.md says that an item that slides "can come nearer, by about the `clearance`".
- **What it did:** it exited with 0, with the notch at the tang's end. The notch is wider than the blade, so the blade can slide 16 mm to the left without touching the cut. After about 5 mm its edge meets the fingertip, and after 14 mm it's 7.5 mm inside the fingertip's circle.
- **How far it goes:** with the blade where the picture shows it, the gap is 5.05 mm, so the proved rule holds. It's the promise about sliding that's broken. Five other double-edged blades, 8 or 10 mm wide, reached the fingertip too. The example's three knives come only 1 mm nearer.

### Bug 2: `--keep` says that an outline has changed when it's only written another way

```json
{"drawers": [{"name": "Top", "width": 400, "length": 300, "layers": [10]}],
 "items": [{"name": "Knife", "thickness": 10, "outline": "M 0,0 H 195.6 Q 136.9,22.1 100,20 H 0 Z"}]}
```

Run that into `a`. Then run it with `--keep a` and the outline `M 0,0 H 195.6 q -58.7,22.1 -95.6,20 H 0 Z`. That's exactly the same curve in relative coordinates, as a drawing program might save it.

- **Right answer:** exit code 0, with pocket 1 kept. NOTES.md says that an outline through the same points is unchanged, "however the path is written".
- **What it did:** it exited with 2, saying "Knife: the outline has changed since its pocket was cut, so it needs a new name". Following that advice plugs the good pocket and cuts another.
- **How far it goes:** the same curve as a `sharp` is refused too. I scaled and moved the example's outlines by tenths, and rewrote each exactly in relative form. Of 440, 62 were refused, including 22 of 40 chef's knives.

### For the owner to decide

These go on from the five above. I saw each one.

6. **Should a notch also be safe when its item is put back the other way round?** A scraper, `M 0,0 H 150 V 100 H 0 Z` with the `sharp` `M 0,100 H 150`, gets its notch in the middle of its blunt side. It fits the pocket just as well after half a turn, and its edge is then 0.1 mm from the fingertip. Only the picture shows which way is right.
7. **Should it be possible to mark a forgotten sharp edge on a kept item?** Adding a `sharp` is always refused, as README.md says. So the supervisor has to cut a second pocket, or leave the edge unmarked, where later notches don't keep off it.

### What I tried

I looked where the first review didn't, and found no panic or other wrong answer.

- Sliding and turning sharp items within their cuts, and keeping paths that were rewritten.
- 20,000 slots, necks, saw teeth, ragged tracings and C shapes, with gaps near critical widths, such as where a wall or a finger just goes in. They were at any angle, and half were 9 m out along each axis. All were placed.
- 150 random square jobs against a build of 682662e, from before there was a `corner`. The lists and drawings were the same to the byte, and each old record was kept. Twice, keeping the unchanged job placed one more item. Both had under 0.3 mm to spare, which README.md allows for.
- Timing of full drawers with outlines and sharp edges traced every 0.17 mm, the least margins, a million spoons, 5,000 kinds of item, and trays that just miss. The traced outlines took 33 s in twelve small drawers, and the rest under 4 s. One core gave the same files as four.
- Repeated, null and misspelt JSON fields, joiners and direction marks in names, and odd arguments and folder names.
- Hard-linked folders, a link or a folder with a drawing's name, and `..` after a missing folder. A job or an OLD that's a link from inside FOLDER to outside it is refused with exit code 2, and a message about package.stet.
- Rendered pictures with long names in capitals, right-to-left names, and 240 small pockets.
