# Ease the Tower Back

A tower leans on a bed of about 7,400 grains of sand and clay, and creeps a little further each day. Draw a few grains from under its high side, and it eases back as the cavities close. That takes a day or two in sand and up to 20 days in clay, so anyone who drills until the tower looks straight will see it go on and tip the other way. At 8° it falls. A day lasts a second, and the seasons turn while you work.

- **Press the ground** to slide the drill in and take a bite, or hold to go on biting. The arrow keys aim too, and B bites.
- **Add weights** on the high side to slow the creep.
- **Read the pendulum's trace,** which shows the whole history of the lean, with each bite and weight.
- **Call the engineer** to watch it done patiently, or **hurry** the days along.
- There are three towers, on ever softer ground.

It's written in Stet, and needs a browser with WebGPU.

    stet run     # serves it at http://127.0.0.1:8080
    stet prove   # proves the claims
    stet test    # takes a few minutes, as the page's tests draw on an emulated GPU

## What's proved
These hold for every call that returns. A proof doesn't rule out a panic.

- **The grains in the ground and in the buckets always add up to the starting count.** Nothing that the player does, and no tick, changes that count.
- **The drill takes only grains at its tip,** which is one cell and the four that touch it. A bite changes no other cell, and takes all the grains there unless the buckets fill. The buckets gain nothing at any other time, and lose nothing.
- **The tower is declared safe exactly when** it has no weights on, and for the last 21 days it has been within 0.5° of upright, moved no more than 0.01° in a day, carried no weights and had no grain taken. So the verdict is withdrawn if any of those stops being true.
- **The record gains the tower's true lean at every tick** until it falls, and no entry is ever changed or dropped.
- **A cavity is due to close** within 2 days in sand, and after 7 to 20 days in clay. That it does close then is only tested.

## What's only tested
- Each grain is still there exactly once, as itself. The proof only counts them.
- The ground comes to rest, flat under the slab, and a bite under the high side eases the lean.
- Haste in clay tips the tower the other way, and the same haste in sand doesn't.
- Left alone, each tower falls. On the two softer plots, a full stack of weights at least doubles its time and doesn't save it.
- The engineer saves all three towers, which then stay still.
- The drill bites where it was sent, and passes under the slab.
- The page's figures, its advice and its pictures. Tests look for the tower, the soils, a cavity, the spoil, the rig and its auger, the weights, the pendulum and its trace, the loupe, the rubble and some of the scenery. The swifts, the weather, the dust and the fireworks have only been looked at by eye, and nothing has been run on a real GPU.

## Choices that the brief left open
- A tower that's held by weights or still being drilled isn't counted as calm. The watch is a day longer than the slowest cavity, so it can't end with one open.
- The buckets hold 480 grains, and the drill stops when they're full.
- The drill is straight and has to clear the slab, so a press that's out of reach goes to the nearest place that isn't.
- The days stop while the help is open. Nothing is saved between visits.

## The code
It's all in site/src.

- **rules/** has the world, with no drawing. Start with works.stet, which puts the parts together. ground.stet is the only module that can move a grain, and watch.stet decides what's safe.
- **picture/** draws it, and never changes it. Start with scene.stet. There are no images: the sky, the rock, the grains and the tower each have a shader, and the small things are sketched from rounded boxes.
- **panels/** has the readings and the buttons, game.stet has the page's state, and app.stet runs the frames.

The page uses Stet's look, icons, dialog, tooltips and shortcuts. It leaves out tabs, because their arrow keys would throw away a game in progress, and toasts, because the advice has to stay for as long as it's true.
