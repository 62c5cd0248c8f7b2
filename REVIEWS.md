# Reviews

## 2027-01-09, at 17177d3
Two bugs. Each case begins on a first visit. Places are in grains from the tower's middle, and below the lawn.

### Bugs
**1. The engineer leaves weights on the low side, and lets a tower fall that she could save.**
- **Input.** Go to the marsh, call the engineer, and wait for "Declared safe!" on day 76. Add six weights, and let them drag the tower over to 7.58° left, on day 314. Call the engineer.
- **Right answer.** She lifts the weights, which are pulling it over. The page's own advice is "The weights are on the low side now. Lift them off!", and README.md offers her as the way to watch the job done. If the player lifts them on that same day and then calls her, it's declared safe on day 409.
- **What it did.** She drills with all six still on, under that advice, and the tower falls on day 326. Called between 2° and 7°, she does save it, but leaves weights on the low side for 7 to 49 days, on all three plots.

**2. A rig that's sent, stopped, sent and stopped again drives on to the place that was called off.**
- **Input.** On the meadow, tap 20.5 right and 24.5 down with a finger. One day later, press Stop drill or X. After 0.4 of a day, while the rig is going back, tap the same place. After another 0.4, stop it again.
- **Right answer.** It goes back to the left, as it does after the first stop. README.md says "A rig that's stopped while it drives or swings goes back to its last aim". The reading is then "Sand, about 0.31° left."
- **What it did.** The second stop doesn't turn it. It drives all the way round and parks on the right, aimed at the bite that was called off, and the reading is "Clay, about 0.27° right. Low side!" It takes no grain by itself, but B now makes that very bite. The tower then leans 5.56° on day 38, where one stop and B leave it at 4.93°.

### For the owner to decide
- **While a finger holds the ground, a second finger can't press Add weight or Survey.** Nothing happens, and nothing says so. Stop drill does work then.
- **A touch on Stop drill stops the drill twice,** as the finger lands and as it lifts. So a B or an E that's pressed in between is undone. That needs a touch screen and a keyboard.
- **Soil that has heaved above the lawn takes no press,** though README.md says that each grain in the drill's range does. On the marsh on day 27, a tap at 37.5 right does nothing half a grain above the lawn, and bites half a grain below it. In bug 1 the heap is 7 grains high. It's on the side that the tower creeps toward, where a bite seldom helps.
- **After a fall, E still switches on the disabled "Call the engineer" button.** She does nothing.

### What was tried, and held
- **The rules.** The engineer saved 59 fresh games on each plot, and each tower when she was called as late as 7.7°. In 150 random games of bites, weights, stops and surveys, the grains added up, a stopped drill took nothing, each survey that stood came true, and no safe tower had a cavity under it. In 69 games with full buckets and a lean of 0.5° to 1°, weights drew the tower upright, as the advice says.
- **The reading at the aim.** Its figure lies within what single bites really did, at 10.5, 20.5 and 25.5 grains out on each plot. A bite that "does little" turned the tower by 0.17° at most.
- **The page, in Chromium with an emulated GPU.** Keys while the help is open. Letting go of B or the pointer behind the help, on a disabled button and across a new game. X after the focused button is disabled. Losing the GPU during a survey. A game of 3,660 days, and 200 random steps.
- **The layout.** 90 windows from 568×320 to 3840×2160, either way up, on the marsh with a survey and on the harbor with a two-line verdict. No panel hid another, the tower or the drill's range.

Nothing was run on a real GPU, phone or keyboard.
