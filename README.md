# Ease the Tower Back

A tower leans on a bed of about 7,400 grains of sand and clay, and creeps a little further each day. Draw a few grains from under its high side, and it eases back as the cavities close. That takes a day or two in sand and up to 20 days in clay, so anyone who keeps biting fresh clay until the tower looks straight will see it go on and tip the other way. At 8° it falls. A day lasts a second, and the seasons turn while you work.

- **Press the ground** to slide the drill in and take a bite, or hold to go on biting. The arrow keys aim too, and B bites.
- **Add weights** on the high side to slow the creep.
- **Stop the drill,** or press X, to call off the bites that it hasn't yet made.
- **Read the pendulum's trace,** which shows the whole history of the lean, with each bite and weight.
- **Survey,** or press S, to learn what the tower will do if it's left alone.
- **Check the reading at the aim,** under the advice, for what a bite there is worth.
- **Call the engineer** to watch it done patiently, or **hurry** the days along.
- There are three towers, on ever softer ground.

It's written in Stet, and needs a browser with WebGPU.

    stet run     # serves it at http://127.0.0.1:8080
    stet prove   # proves the claims
    stet test    # takes a few minutes, as the page's tests draw on an emulated GPU

## Rules that the owner has settled
- **Holding the drill at one place in clay is paced by the clay.** The drill finds only its own cavities there, and doesn't move on by itself.
- **Weights aren't capped.** They can hold a tower, draw it upright or drag it over.
- **Start again and the other towers' buttons don't ask first,** and a reload starts afresh.
- **The auger may graze a slab that has sunk since the order.**
- **Full buckets don't end the game.** While the tower stands and leans more than 0.5°, the advice is then the first of these that applies:
  1. If weights are on the low side, to lift them. It says that however full the buckets are.
  2. If the lean is over 7° and a weight can be added, to add weights.
  3. If any cavity is open, that the drill can take no more.
  4. If the lean is 1° or less, that weights can still draw it upright.
  5. Otherwise, to start again. That button is highlighted for as long as this shows, as it is after a fall.
- **While the advice is to lift the weights, the engineer's only order is to lift one.** She lifts one every half day.
- **A bite is marked as clay if any grain that it took was clay,** and as sand only if all were sand. One that takes nothing has no dot. Where a red dot and a yellow one overlap, the red is on top, whichever came first.
- **In every window from 568×320 to a desktop, either way up,** the whole tower is in view, and so is each grain in the drill's range, from the lawn down to the rock, where it takes a press. The advice, the survey's words and the reading at the aim can be read whole, and every button has its name.
- **While a button is disabled, its key changes nothing.**
- **A tooltip goes when the mouse leaves its button, and never takes a press.**

### The creep
Past 1°, the tower squeezes soil out from under its low edge, which heaves beside it.

- **The same lean and weights make it creep about as fast late in a game as early,** to either side. So a tower that's left alone past 1° with no weights keeps creeping until it falls, however the game went before.
- **The rig stays in plain view.** A heap is at most 10 grains high, and reaches no further than the nose of the rig's tracks. Once it's that high, the soil goes under the middle of the slab instead.
- **So the ground is never used up,** however long the tower is swung to and fro. Full heaps and full buckets sink the slab by about 14 grains, and the rock is 36 below where it starts.

### Stopping the drill
Stop drill calls off every bite that's been ordered and not yet made, whoever ordered it. That includes the one that the drill is on its way to, up to the moment when its grains are taken.

- **Once it's stopped, no grain leaves the ground until it's sent again.** A bite that's called off leaves no dot on the trace, and costs no calm days.
- **Stopping never moves a grain or changes the record.** Bites already made stay made, their cavities close as usual, and the weights stay where they are.
- **The rig doesn't jump,** and an auger that's in the ground slides back out.
- **However often it's sent and stopped on the way, the rig goes back to the aim that it had before it set off.**
- **It sends the engineer away and ends a hold,** by pointer or by B, even if no bite is on order. A hold begins again only with a fresh press.
- **The drill takes new orders at once,** and four can wait, as ever. Each is bitten once, at its own place.
- **After a fall** the button is disabled, and X does nothing.

### The survey
A survey tells what will happen if no further order is given: the bites on order are made, the weights stay, and the ground settles and creeps. It looks as far as the fall, the verdict of safe, or exactly 60 days, whichever is first. Its words give that end as the logbook will show it, and a dashed line on the trace runs there from today.

- **While a survey stands, the tower does exactly what it said.** Its line and words go when its end comes.
- **It lapses when the drill accepts an order, a bite is called off, or a weight goes on or off,** whoever ordered that. Its line goes, and it reads "The survey is out of date." A refused order leaves it standing, and so does a stop with no bite to call off.
- **Looking ahead changes nothing.** The engineer stays at work, a hold goes on, and the calm days keep their count.
- **Surveys are unlimited, and each replaces the last.** A held key surveys once, and a tower that's safe or fallen can't be surveyed. The verdict of safe says how many the game took, if any.

### The reading at the aim
One line describes a bite at the place where B would send the drill, as the ground lies now. It says "Clay" if any grain that it would take is clay, and otherwise "Sand".

- **Under 26 grains from the tower's middle,** it says how far the slab would turn if each of those grains' columns sank by one grain. From 26 to 36 a bite "may do much or little", and further out it "does little".
- **Within 36 grains, it adds "Low side!"** if the tower leans more than 0.5° toward that side.
- **If the bite would take nothing,** it says that there are only cavities. There's no line after a fall, with full buckets, or when nothing in that column is in reach.

## Known limits
The owner has left these as they are. REVIEWS.md has more on each.

- Soil that has heaved above the lawn takes no press.
- Called to a tower that's already safe, the engineer may take a bite, which withdraws the verdict for a while.
- While a finger holds the ground, a second finger can press Stop drill, but not Add weight or Survey.
- With two fingers on the ground, lifting the second ends the hold.
- A touch on Stop drill stops the drill as it lands and again as it lifts, which undoes a B or an E in between.
- If the browser never reports that the mouse was let go, the hold goes on wherever it hovers.
- A bite that the drill refuses still sends the engineer away.
- B and S do nothing on a Cyrillic layout.

## What's proved
These hold for every game on the three plots, whatever the orders. Time moves in ticks, 20 to a day. The record is the history that the pendulum's trace is drawn from.

The proofs are about the game's rules. **How presses and keys become orders, and how the page prints and draws the results, is only tested.** That includes a stop ending a hold and sending the engineer away, and a survey leaving both alone.

**The ground and the drill**
- **No grain is made, lost or swapped for another.** Each is in the ground or in the buckets, so the two always add up to the starting count. The rock never moves.
- **The drill takes only grains at its tip,** which is one cell and the four that touch it. A bite takes all of those unless the buckets fill, and changes no other cell. The buckets gain grains in no other way, and lose none.
- **The drill bites only where it was sent, once for each order, in turn.** While an order is waiting, the next bite comes within 3.4 days, unless the tower falls first.
- **It accepts every order,** unless four are waiting, the buckets are full, the tower has fallen, or nothing in that column is in reach. An order for a place in reach goes to that very place. How near the slab it can reach is only tested.
- **A stop calls off every bite that hasn't been made, and no grain leaves the ground until the drill is sent again.**
- **A stop moves no grain or weight, and changes neither the record nor the calm days.** So a verdict of safe that was only waiting for a bite comes at once. Where the rig and its auger then go is only tested.
- **Each grain that's taken leaves a cavity, which closes within 2 days in sand, and after 7 to 20 days in clay.** How far the tower then moves, and which way, is only tested.

**The tower**
- **It's declared safe exactly when** it has no weights on, no bite is on order, and the last 21 days were calm. Calm means within 0.5° of upright, moving no more than 0.01° in a day, with no weights on and no grain taken. The verdict is withdrawn if any of that stops being true.
- **No cavity is open under a safe tower,** and the drill takes nothing more unless it's sent again.
- **It falls exactly when it leans by 8°,** to either side. After that, no order or passing day changes the game.
- **The strain that makes it creep is never spent for nothing.** Each time that enough has built up, the bed sinks by one grain near its loaded edge, and keeps its height everywhere else but the very middle. That holds however high the heaps are, so long as every column under the slab has two grains' depth of soil and room above it. That they always do, and how fast the tower then turns, are only tested.
- **Weights go on only at the high side,** up to six, and go on or off only when that's ordered. At a lean of 4° or more, each one on the high side lessens the strain that makes the ground creep, and six don't end it. That this buys days is only tested, as is what weights do below 4°.

**The record**
- **It gains the tower's true lean and its weights at every tick,** until a fall. No entry is ever changed or dropped, and the daily movement and the calm days are worked out rightly from it.
- **A bite is recorded as clay if it took any,** as sand if it took only sand, and not at all if it took nothing.
- **The trace's line drops no swing.** A long history is drawn through fewer points, but they run in order from the start to today, and keep the furthest lean each way in every 300th of it.

**The survey**
- **While it stands, the tower does just what it said,** tick by tick, and ends with its verdict, day, lean and weights. The survey then goes. It looks exactly 60 days ahead, unless a fall or the verdict of safe comes first.
- **It lapses exactly when the drill accepts another order, a bite is called off or the weights change.**
- **Surveying changes nothing in the game, then or later,** but for adding one to the count of surveys. A tower that's safe or fallen can't be surveyed.

**The advice and the aim**
- **While a standing tower leans more than 0.5° with weights on its low side, the advice is to lift them,** however full the buckets are. Past 7°, it's to add a weight whenever one can be added. With full buckets, it follows the numbered list above. The rest of the advice is only tested.
- **While the advice is to lift the weights,** from the low side or from an upright tower, the engineer chooses to lift one every half day, and gives no other order.
- **The reading at the aim begins "Clay" exactly when a bite there would take clay,** as the ground lies now. It's missing only when the drill has nowhere to go.
- **The reading warns "Low side!"** if the aim is within 36 grains of the middle, the bite would take something, and the tower leans that way by more than 0.5°. That it warns at no other time is only tested, as are its figure and its other words.
- **The aim never sticks on its way left or right across the drill's range,** even at a column that has nothing in reach.

**Setting up a plot, an order, a tick and the engineer's choice never crash or hang,** short of running out of memory. That isn't proved of making a survey, the panels or the pictures, and nor is it proved that the engineer's other choices are good.

The compiler also checks that the page saves nothing, and that every order goes through one of two functions: the player's or the engineer's.

## What's only tested
- The ground comes to rest, flat under the slab and with no steep banks. The tower settles on it, and a bite under the high side eases the lean.
- Hasty bites at many places in clay tip the tower the other way, and the same haste in sand doesn't.
- Left alone, each tower falls. On all three plots, one weight buys time, and a full stack at least doubles its time and doesn't save it.
- The creep keeps its pace, and the heaps keep clear of the rig, through thousands of days of swings, with full buckets, and with a pit dug beside the slab.
- The engineer saves all three towers, which then stay still, and one that weights have dragged over to 7.6°.
- The drill passes under the slab, even if that has sunk a little since the order was given. After many bites in clay, an order that has waited its turn can graze the slab's corner.
- A press or a key sends the drill to the right place, and hovering doesn't send it. The engineer stops when the player steps in.
- A hold, by pointer or by B, makes at most the bite that's already ordered once it's let go. It keeps to its ground while a phone's picture slides, or another finger touches the sky, and goes on through a survey.
- Stop drill and X send the engineer away and end a hold, even while B goes on repeating or a finger stays on the ground. However the drill is sent and stopped, the rig never jumps, never moves with its auger in the ground, and comes to rest where its auger last began to go in.
- The key of a disabled button changes nothing, and doesn't end a hold.
- Each button's tooltip lets the pointer through to the ground, and goes when the mouse leaves.
- Only starting again or going to another tower loses a game. Losing the GPU doesn't, and replays nothing.
- From 568×320 to a desktop, either way up, no panel covers another, any grain in the drill's range, or the tower and its flag at any lean that it can stand. That's tried in 94 windows in Chromium, and on generated windows and panels. At 568×320 and 320×568, the advice, the longest reading, a survey's words and line, and the eight buttons' names all show at once. Where no panel is in the way, the picture is neither moved nor shrunk.
- The page's figures, its advice and its pictures. Tests look for the tower, each grain, a cavity, the spoil, the rig and its auger, the weights, the pendulum, the trace with its yellow dots, the red ones over them and its dashed line, the loupe, the rubble and some of the scenery. The swifts, the weather, the dust and the fireworks are tested only for when and where they're sketched, and nothing has been run on a real GPU.

## Choices that the brief left open
- A tower that's held by weights or still being drilled isn't counted as calm, and the verdict waits for any bite that's been ordered. The watch is a day longer than the slowest cavity, so it can't end with one open.
- The buckets hold 480 grains, and the drill stops when they're full.
- The drill is straight and has to clear the slab, so a press that's out of reach goes to the nearest column that isn't, and then up or down it.
- A rig that's stopped while it drives or swings goes back at the same pace, and turns round again if a new order is for the far side. Once its auger begins to slide in it has arrived, and a stop leaves it aimed there. An auger that has just bitten finishes turning, for about half a day, before it slides out.
- A verdict of safe that comes with a stop ends Hurry, as any verdict does. Otherwise a stop leaves Hurry alone.
- Stop drill acts as soon as a finger touches it, since a browser gives no click while another finger is holding the ground.
- Once the mouse has left the toolbar, no tooltip shows until it comes back or Tab is pressed.
- The ripples that invite a first bite don't come back if a stop leaves the drill aimed somewhere else.
- Where a panel would hide the tower or the drill's range, the picture slides and shrinks to fit below the top two panels or between them. The rig and its buckets may then be behind one. If the logbook grows, the picture makes way, and stays so until the window's size changes. In a window so small that this would halve the picture, it's left as it is.
- "The survey is out of date." stays until the next survey or a new game, even past a verdict. A lean or a turn of exactly nothing reads "0.00°", with no side.
- The survey's words are under the trace, which makes room for them. While a survey stands, the pen is faint and lower on the paper, with the dashed line above it.
- A keyboard stops repeating B when another key goes down. If that's S, or the key of a disabled button, the page keeps up the hold itself, until B is let go, some other key is used, or the window is left.
- The loupe is left out where it has no room below the logbook and beside the toolbar.
- The days stop while the help is open. Nothing is saved between visits.

## The code
It's all in site/src.

- **rules/** has the world, with no drawing. Start with works.stet, which puts the parts together. ground.stet is the only module that can move a grain, watch.stet decides what's safe, and survey.stet looks ahead.
- **picture/** draws it, and never changes it. Start with scene.stet. There are no images: the sky, the rock, the grains and the tower each have a shader, and the small things are sketched from rounded boxes.
- **panels/** has the readings and the buttons, game.stet has the page's state, layout.stet measures where the panels are, pointer.stet follows the mouse and the fingers, and app.stet runs the frames.

The page uses Stet's look, icons, dialog, tooltips and shortcuts. It leaves out tabs, because their arrow keys would throw away a game in progress, and toasts, because the advice has to stay for as long as it's true.
