# Ease the Tower Back

This is a game about patience. A tower leans on a bed of about 7,400 grains of sand and clay, and creeps a little further each day. You draw a few grains from under its high side, and it eases back as the cavities close. That's quick in sand and slow in clay, so anyone who keeps biting fresh clay until the tower looks straight will see it go on and tip the other way. There are three towers to save, on ever softer ground.

## Running it
The game is written in Stet, and needs a browser with WebGPU.

    stet run     # serves it at http://127.0.0.1:8080
    stet prove   # proves the claims
    stet test    # takes about ten minutes, as the page's tests draw on an emulated GPU

Press the ground to take a bite there, or hold it to go on biting. The arrow keys aim too, and B bites. The buttons add and lift weights (W and L), stop the drill (X), survey what's to come (S), call an engineer to do the job (E), hurry the days along (H), start again, and open the help (?). The logbook at the top left gives the lean and some advice, and the pendulum's trace at the top right shows the lean's whole history.

## Saving the first tower
1. Open the page, and keep the mouse off the ground. The tower leans about 5° to the right, and the drill is already aimed under its high side. The line under the advice says what a bite there is worth: "Sand, about 0.31° left."
2. Press B at once, and again every three seconds, 17 times in all. The lean falls with each bite.
3. Wait. A little clay came out with the sand, so the tower goes on settling for a while. Then the logbook counts 21 calm days.
4. On day 91 the lean is "0.14° right", and the advice is "Declared safe! It took 82 grains." Press "On to the harbor" for the next tower.

If your timing differs, so will the last figures, by a little.

## What's proved, and what's only tested
Each rule below that's marked *(proved)* holds for every game on the three plots, whatever the orders. The proofs cover the count of grains, what the drill takes and when, the verdicts, the record, the survey, the urgent advice and the warnings at the aim. It's also proved that setting up a plot, an order, a tick and the engineer's choice never crash or hang, short of running out of memory. That isn't proved of making a survey, the panels or the pictures. The compiler checks that the page saves nothing, and that every order goes through one of two functions: the player's or the engineer's.

**A rule without the mark is at most tested.** That includes how far and how fast the tower moves, how presses and keys become orders, and how the page prints and draws any result, even a proved one.

- The rules' tests play whole games on each plot. They follow the creep through thousands of days of swings, with full buckets, and with a pit dug beside the slab.
- The page's tests play in Chromium, and read back its figures, its advice and its pictures. They look for the tower, each grain, a cavity, the spoil, the rig and its auger, the weights, the pendulum, the trace, the loupe, the rubble and some of the scenery. The swifts, the weather, the dust and the fireworks are tested only for when and where they're sketched.
- The layout is tried in 94 windows, and on generated windows and panels.
- Nothing has been run on a real GPU, phone or keyboard.

## Rules that must always hold
Time moves in ticks, 20 to a day. The record is the history that the pendulum's trace is drawn from.

- **No grain is made, lost or swapped for another.** Each is in the ground or in the buckets, so the two always add up to the starting count. The rock never moves. *(proved)*
- **The drill takes only grains at its tip,** which is one cell and the four that touch it. A bite takes all of those unless the buckets fill, and changes no other cell. The buckets gain grains in no other way, and lose none. *(proved)*
- **The tower is declared safe exactly when** it has no weights on, no bite is on order, and the last 21 days were calm. Calm means within 0.5° of upright, moving no more than 0.01° in a day, with no weights on and no grain taken. The verdict is withdrawn if any of that stops being true. *(proved)*
- **No cavity is open under a safe tower,** since the calm days outlast the slowest cavity, and the drill takes nothing more unless it's sent again. *(proved)*
- **The tower falls exactly when it leans by 8°,** to either side. After that, no order or passing day changes the game. *(proved)*
- **A tower that's left alone past 1° with no weights keeps creeping until it falls,** however the game went before.
- **Once the drill is stopped, no grain leaves the ground until it's sent again.** *(proved)*
- **Stopping moves no grain or weight, and changes neither the record nor the calm days.** *(proved)*
- **While a survey stands, the tower does just what it said,** tick by tick, and ends with its verdict, day, lean and weights. *(proved)*
- **Surveying changes nothing in the game, then or later,** but for adding one to the count of surveys. *(proved)*
- **While a standing tower leans more than 0.5° with weights on its low side, the advice is to lift them,** however full the buckets are. *(proved)*
- **While the advice is to lift the weights,** from the low side or from an upright tower, the engineer chooses to lift one every half day, and gives no other order. *(proved)*
- **A bite is recorded as clay if it took any,** as sand if it took only sand, and not at all if it took nothing. *(proved)*

## The other rules

### The ground and the creep
- Each grain that's taken leaves a cavity, which closes within 2 days in sand, and after 7 to 20 days in clay. *(proved)*
- The ground comes to rest flat under the slab, with no steep banks, and the tower settles on it. So a bite under the high side eases the lean. Hasty bites at many places in clay tip the tower the other way, and the same haste in sand doesn't.
- Past 1°, the tower squeezes soil out from under its low edge, which heaves beside it. The same lean and weights make it creep about as fast late in a game as early, to either side.
- Each time that enough strain has built up, the bed sinks by one grain near its loaded edge, and keeps its height everywhere else but the very middle. That holds however high the heaps are, so long as every column under the slab has two grains' depth of soil and room above it. *(proved)*
- Every column always does have that, so the ground is never used up. Full heaps and full buckets sink the slab by about 14 grains, and the rock is 36 below where it starts.
- A heap is at most 10 grains high, and reaches no further than the nose of the rig's tracks, so the rig stays in plain view. Once a heap is that high, the soil goes under the middle of the slab instead.

### The weights
- Weights go on only at the high side, up to six, and go on or off only when that's ordered. *(proved)*
- At a lean of 4° or more, each one on the high side lessens the strain that makes the ground creep, and six don't end it. *(proved)*
- On each plot, one weight buys time, and a full stack at least doubles the tower's time but doesn't save it. Their pull isn't capped, so at a smaller lean they can hold a tower, draw it upright or drag it over.

### The drill
- The drill bites only where it was sent, once for each order, in turn. While an order is waiting, the next bite comes within 3.4 days, unless the tower falls first. *(proved)*
- It accepts every order, unless four are waiting, the buckets have their full 480 grains, the tower has fallen, or nothing in that column is in reach. An order for a place in reach goes to that very place. *(proved)*
- It's straight and has to pass under the slab. So a press that's out of reach goes to the nearest column that isn't, and then up or down it.
- A press on the ground or B sends it, and hovering doesn't.
- The arrow keys never stick on their way left or right across its range, even at a column that has nothing in reach. *(proved)*
- The rig never jumps, and never moves with its auger in the ground.

### Holding
- A hold, by the pointer or by B, goes on biting at the aim. Once it's let go, it makes at most the bite that's already ordered. If both are holding, the drill bites until both are let go.
- A hold at one place in clay is paced by the clay. The drill finds only its own cavities there, and doesn't move on by itself.
- The pointer's hold keeps to its ground while a phone's picture slides, or another finger touches the sky. If it's dragged to the sky, it waits until it's dragged back. A mouse's hold ends at the browser's menu.
- A hold goes on through a survey, and through the key of a disabled button. A keyboard stops repeating B when such a key goes down, so the page then keeps up the hold itself. That lasts until B is let go, some other key is used, or the window is left.

### Stopping the drill
- Stop drill calls off every bite that's been ordered and not yet made, whoever ordered it. That includes the one that the drill is on its way to, up to the moment when its grains are taken. A verdict of safe that was only waiting for a bite then comes at once. *(proved)*
- Bites already made stay made, and their cavities close as usual. The drill takes new orders at once.
- A stop sends the engineer away and ends any hold, even if no bite is on order, B goes on repeating or a finger stays on the ground. A hold begins again only with a fresh press.
- However often it's sent and stopped on the way, the rig goes back at the same pace to the aim that it had before it set off. It turns round again if a new order is for the far side. Once its auger begins to slide in it has arrived, and a stop leaves it aimed there.
- An auger that's in the ground slides back out. If it has just bitten, it first finishes turning, for about half a day.
- The button acts as soon as a finger touches it, since a browser gives no click while another finger is holding the ground. It's disabled after a fall.

### The survey
- A survey tells what will happen if no further order is given: the bites on order are made, the weights stay, and the ground settles and creeps. It looks exactly 60 days ahead, unless a fall or the verdict of safe comes first, and it goes when that end comes. *(proved)*
- It lapses exactly when the drill accepts an order, a bite is called off, or a weight goes on or off, whoever ordered that. So a refused order leaves it standing, as does a stop with no bite to call off. *(proved)*
- Surveys are unlimited, and each replaces the last. A tower that's safe or fallen can't be surveyed. *(proved)*
- Its words give its end as the logbook will show it. They're under the trace, which makes room for them. A dashed line runs there from today, above a pen that's faint and lower on the paper.
- When it lapses, its line goes, and it reads "The survey is out of date." That stays until the next survey or a new game, even past a verdict.
- A held key surveys once. The verdict of safe says how many surveys the game took, if any.

### The advice and the engineer
- While the tower stands and leans more than 0.5°, with no weights on its low side, the advice is the first of these that applies. *(proved)*
  1. If the lean is over 7° and a weight can be added, it's to add weights.
  2. If the buckets are full and any cavity is open, it's that the drill can take no more.
  3. If they're full and the lean is 1° or less, it's that weights can still draw it upright.
  4. If they're full, it's to start again.
- Full buckets don't end the game. Start again is highlighted for as long as it's advised, and after a fall.
- The engineer saves all three towers, which then stay still, and even one that weights have dragged over to 7.6°. She stands back when the player gives an order, but a survey leaves her at work.

### The reading at the aim
One line describes a bite at the place where B would send the drill, as the ground lies now.

- It begins "Clay" exactly when that bite would take any clay. There's no line exactly when the tower has fallen, the buckets are full, or nothing in that column is in reach. *(proved)*
- A bite of sand alone reads "Sand". If the bite would take nothing, the line says that there are only cavities.
- Under 26 grains from the tower's middle, it says how far the slab would turn if each of those grains' columns sank by one grain. From 26 to 36 a bite "may do much or little", and further out it "does little".
- It adds "Low side!" if the aim is within 36 grains of the middle, the bite would take something, and the tower leans that way by more than 0.5°. *(proved)* That it warns at no other time is only tested.
- A turn or a lean of exactly nothing reads "0.00°", with no side.

### The record and the trace
- The record gains the tower's true lean and its weights at every tick, until a fall. No entry is ever changed or dropped, and the daily movement and the calm days are worked out rightly from it. *(proved)*
- The trace's line drops no swing. A long history is drawn through fewer points, but they run in order from the start to today, and keep the furthest lean each way in every 300th of it. *(proved)*
- The trace shows the weights, and each recorded bite as a dot, red for clay and yellow for sand. Where the two overlap, the red is on top, whichever came first.

### The page
- A day lasts a second, and the seasons turn while you work. The days stop while the help is open. Any verdict ends Hurry, even one that comes with a stop, and otherwise a stop leaves Hurry alone.
- Start again and the other towers' buttons don't ask first, and no other button loses a game. Losing the GPU doesn't either, and replays nothing. A reload starts afresh.
- While a button is disabled, its key changes nothing.
- A tooltip never takes a press, and goes when the mouse leaves its button. Once the mouse has left the toolbar, none shows until it comes back or Tab is pressed.
- The ripples that invite a first bite don't come back if a stop leaves the drill aimed somewhere else.
- In every window from 568×320 to a desktop, either way up, no panel covers another. The whole tower and its flag are in view at any lean that it can stand. So is each grain in the drill's range, from the lawn down to the rock, and it takes a press. The advice, the survey's words and line, the reading at the aim and every button's name all show whole, at once.
- The picture is moved or shrunk only where a panel would hide the tower or the drill's range. It then fits below the top two panels or between them, and the rig and its buckets may be behind one. If the logbook grows, the picture makes way, and stays so until the window's size changes. In a window so small that this would halve the picture, it's left as it is.
- The loupe is left out where it has no room below the logbook and beside the toolbar.

## Known limits
- Soil that has heaved above the lawn takes no press.
- The auger clears a slab that has sunk a little since the order. After many bites in clay, though, an order that has waited its turn can graze the slab's corner.
- Called to a tower that's already safe, the engineer may take a bite, which withdraws the verdict for a while.
- While a finger holds the ground, a second finger can press Stop drill, but not Add weight or Survey.
- With two fingers on the ground, lifting the second ends the hold.
- A touch on Stop drill stops the drill as it lands and again as it lifts, which undoes a B or an E in between.
- If the browser never reports that the mouse was let go, the hold goes on wherever it hovers.
- A bite that the drill refuses still sends the engineer away.
- B and S do nothing on a Cyrillic layout.

## The code
It's all in site/src.

- **rules/** has the world, with no drawing. Start with works.stet, which puts the parts together. ground.stet is the only module that can move a grain, watch.stet decides what's safe, and survey.stet looks ahead.
- **picture/** draws it, and never changes it. Start with scene.stet. There are no images: the sky, the rock, the grains and the tower each have a shader, and the small things are sketched from rounded boxes.
- **panels/** has the logbook and its words, the toolbar, the keys and the help.
- **At the top,** app.stet runs the frames, game.stet has the game's state, pointer.stet follows the mouse and the fingers, hold.stet says what begins and ends a hold, and layout.stet measures where the panels are.
- **page_tests/** has the tests that open the page, with a file for each subject. Their helpers are in playing.tests and looking.tests. Every other test is beside the file that it checks.

The page uses Stet's look, icons, dialog, tooltips and shortcuts. It leaves out tabs, because their arrow keys would throw away a game in progress, and toasts, because the advice has to stay for as long as it's true.
