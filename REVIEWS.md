# Reviews

## 2027-01-09, at 17177d3
Two bugs. Each case begins on a first visit. Places are in grains from the tower's middle, and below the lawn.

### Bugs
**1. The engineer leaves weights on the low side, and lets a tower fall that she could save.**
- **Input.** Go to the marsh, call the engineer, and wait for "Declared safe!" on day 76. Add six weights, and let them drag the tower over to 7.58° left, on day 314. Call the engineer.
- **Right answer.** She lifts the weights, which are pulling it over. The page's own advice is "The weights are on the low side now. Lift them off!", and README.md offers her as the way to watch the job done. If the player lifts them on that same day and then calls her, it's declared safe on day 409.
- **What it did.** She drills with all six still on, under that advice, and the tower falls on day 326. Called between 2° and 7°, she does save it, but leaves weights on the low side for 7 to 49 days, on all three plots.

**2. A rig that's sent, stopped, sent and stopped again drives on to the place that was called off.**
- **Input.** On the meadow, tap 20.5 right and 24.5 down with a finger. One day later, press Stop drill or X. After 0.4 of a day, while the rig is going back, tap the same place. After another 0.4, stop it again.
- **Right answer.** It goes back to the left, as it does after the first stop. README.md says "A rig that's stopped while it drives or swings goes back to its last aim". The reading is then "Sand, about 0.31° left."
- **What it did.** The second stop doesn't turn it. It drives all the way round and parks on the right, aimed at the bite that was called off, and the reading is "Clay, about 0.27° right. Low side!" It takes no grain by itself, but B now makes that very bite. The tower then leans 5.56° on day 38, where one stop and B leave it at 4.93°.

### For the owner to decide
- **While a finger holds the ground, a second finger can't press Add weight or Survey.** Nothing happens, and nothing says so. Stop drill does work then.
- **A touch on Stop drill stops the drill twice,** as the finger lands and as it lifts. So a B or an E that's pressed in between is undone. That needs a touch screen and a keyboard.
- **Soil that has heaved above the lawn takes no press,** though README.md says that each grain in the drill's range does. On the marsh on day 27, a tap at 37.5 right does nothing half a grain above the lawn, and bites half a grain below it. In bug 1 the heap is 7 grains high. It's on the side that the tower creeps toward, where a bite seldom helps.
- **After a fall, E still switches on the disabled "Call the engineer" button.** She does nothing.

### What was tried, and held
- **The rules.** The engineer saved 59 fresh games on each plot, and each tower when she was called as late as 7.7°. In 150 random games of bites, weights, stops and surveys, the grains added up, a stopped drill took nothing, each survey that stood came true, and no safe tower had a cavity under it. In 69 games with full buckets and a lean of 0.5° to 1°, weights drew the tower upright, as the advice says.
- **The reading at the aim.** Its figure lies within what single bites really did, at 10.5, 20.5 and 25.5 grains out on each plot. A bite that "does little" turned the tower by 0.17° at most.
- **The page, in Chromium with an emulated GPU.** Keys while the help is open. Letting go of B or the pointer behind the help, on a disabled button and across a new game. X after the focused button is disabled. Losing the GPU during a survey. A game of 3,660 days, and 200 random steps.
- **The layout.** 90 windows from 568×320 to 3840×2160, either way up, on the marsh with a survey and on the harbor with a two-line verdict. No panel hid another, the tower or the drill's range.

Nothing was run on a real GPU, phone or keyboard.

## 2027-01-09, a second look, at 6e198b4
Three more bugs, each seen on the built page in Chromium. The code is the same as above, so those two still stand. Each case begins on a first visit, at 800×424, and places are given as above.

### Bugs
**3. In a long game the tower stops creeping for good, and weights can't move it that way either.**
- **Input A.** Go to the marsh. From day 1, tap 20.5 left every 6 days, 50 times, going round the depths 18.5, 21.5, 24.5, 27.5 and 30.5. That takes 232 grains, and the lean is 4.83° right on day 301. Then leave it alone, with no weights.
- **Right answer.** It goes on creeping, and falls. The help says "Past 1° the tower creeps further by itself, and at 8° it falls", and README.md says "Left alone, each tower falls."
- **What it did.** It slowed, and stopped at 7.39° on day 765. On day 2,701 it still read 7.39° and "0.000°" a day, under "It will fall at 8°. Add weights to buy time!" Soil is heaped 10 grains high beside it by then. With the rules alone, it was still there on day 6,301, and a harbor tower stood at 5.85° for 2,000 days without moving.
- **Input B.** Make the same 50 taps, but every 7 days, and wait until day 801. Then tap every 3 days, 20.5 out on whichever side is high, going round the depths 24.5, 27.5, 30.5, 33.5 and 36.5. The buckets are full after 67 taps. On day 1,027 the tower rests at 0.83° left, and the advice is "The buckets are full. Weights can still draw it slowly upright." Add six weights.
- **Right answer.** They draw it upright, as that advice and README.md say. In other such games on the marsh, that mostly took under 70 days.
- **What it did.** It bent to 0.53° and stayed there for 2,000 days, under the same advice. With the weights lifted, it was back at 0.83°. So the player is told to wait for what never comes, and Start again isn't highlighted. In other games it bends to within 0.5°, so the advice goes round between adding the weights and lifting them.

**4. A yellow dot hides the red dot of a bite whose clay is still open.**
- **Input.** On the meadow, add six weights and wait for day 401. Tap 20.5 left and 24.5 down, which is clay, and at once 24.5 left and 10.5 down, which is sand. Look at the trace on day 414.
- **Right answer.** Some red shows. README.md says that the trace shows "each bite", and that a bite is marked as clay if it took any. The owner's ticket at 91c1b05 asked that "A yellow dot never stands for a bite that took clay."
- **What it did.** There's one yellow dot and no red, while the advice says that cavities are still open in the clay. The same two taps on day 201 leave only a sliver of red, and on day 101 half a dot.

**5. A button's tooltip covers the deepest soil, and swallows a press on it.**
- **Input.** On the marsh, rest the mouse on Stop drill until its tooltip shows. Move straight up to the seam of sand, at 20.5 left and 38.5 down, and press.
- **Right answer.** The drill bites there. README.md says that each grain in the drill's range is in view and takes a press, down to the rock, and the same ticket named this very place.
- **What it did.** The tooltip stays for as long as the mouse is on it, and hides the soil from 33 grains down. The press only closes it, and no bite is ordered. A second press works.

### For the owner to decide
- **The engineer drills under a tower that's already safe.** On the meadow, tap 24.5 left and 10.5 down every 3 days, 15 times, and wait for "Declared safe! It took 75 grains." at 0.32°. Call her, and she takes a bite, which withdraws the verdict for about 25 days and makes it 80 grains.
- **If the browser never reports that the mouse was let go, the hold goes on wherever it hovers.** Leaving the window ends a hold of B, but not the mouse's, and nor does a move with no button down. The drill followed it to the low side and took 26 grains more. I sent those events by hand, and haven't seen a browser lose a release.
- **With two fingers on the ground, lifting the second ends the hold,** though the first is still down.
- **A key that does nothing still sends the engineer away,** as L does when no weight is on and its button is disabled.
- **B and S do nothing on a Cyrillic layout.** B does work with Caps Lock on.

### What was tried, and held
- **The engineer after someone else's play.** In 120 games of 10 to 50 hasty bites, she lost only one tower, which also fell without her. She saved all nine that had been kept at 3° to 6.5° for 3,000 days.
- **Full buckets after slow play on the marsh.** Weights did draw the tower upright in 78 of the 89 games that got that advice. The other 11 are bug 3.
- **A long visit.** After 12,000 days a frame took about 6 ms of script, without the drawing.
- **The page.** Enter held on Survey, which surveys once. The help at 568×320 in dark mode, scrolled by the arrow keys. Turning a phone during a hold. Windows from 1×1 to 4000×300, and 60 quick changes of game, with no panic.

The GPU was emulated, and the frames were stepped by hand. Nothing was run on a real GPU, phone or keyboard.
