# Dog and Handler Paths

A planner for a dog agility run. It plays the dog and its slower handler on one timeline, tracks which side the dog is on, and flags late signals, turns that aren't signaled in time, collisions and legs that she can't run.

- **Course.** Click the grass to add a jump, or use the buttons. Drag obstacles to move, turn or renumber them. Each number stands on the side to take it from, and the dog finds its own line. Where a jump is a wrap or a backside, select it to choose the wing.
- **Handling.** Set both speeds, and how far before a turn the dog commits. Scrub to a moment, and click where you want to be then. Drag that keyframe in the ring or on the timeline, and give it a hand signal. Keyframes are tied to the dog's progress, so their timing follows any change to the course.
- **Walk.** Print a map, with directions in paces, for walking the course.

The page opens on a sample with one mistake in it, and one flag: leg D–E is too fast, which makes signals E and F late. Drag D a little to the left on the timeline, and the flag goes. The plan is saved in the browser, and the Plans menu keeps others in files.

It's written in Stet, whose pages are experimental, and it has been tried only in Chromium. These need Node 22.15 or later:

    stet run --watch    # serves the page, and prints its address
    stet test           # runs the tests, some of them in Chromium
    stet prove          # proves the claims
    stet release        # writes the site to site/dist

## The rules, and how they're kept

*Proved* means for every plan, and *tested* means for the plans that the tests try. The sections after this one define the terms. Three gaps apply to all of the rules:

- **Nothing that's drawn, worded or printed is proved.** The proofs end at the worked-out run, with its flags and late signals, and at the places for its crossings' labels. Page tests read back the ring, the timeline, the flags and the sheet against a course that was worked out by hand. They also try interrupted drags, two fingers, two tabs, full storage and a phone's screen.
- **It isn't proved that a plan gets a run.** The proofs say nothing if the code panics, and the search for the dog's line may miss one that exists. It's tested that a line is found, by either wing, when the obstacles' middles are at least 5 m apart.
- **The obstacles' outlines are only tested,** since the prover can't follow sines. At every heading and bend, each is compared with one that's worked out separately, and its number has to stand on the marked side. The proofs take these outlines as given.

[REVIEWS.md](REVIEWS.md) has the bugs that reviews found, and says which are still open.

**The dog takes every obstacle once, in numbered order and from its marked side.** This is checked on every run. If the line that was found fails the check, the page names the obstacle and shows no run.
- Proved: a line passes just when it's unbroken, goes in and out of each obstacle once, in order and the right way, and touches no wing or tunnel wall.
- Only tested: the dog never turns back on the way to an obstacle that's straight ahead. The check allows any detour that's clean.

**The dog goes round the wing that she chose, or there's no run.** This is checked on every run.
- Proved: the wing that's reported for a turn is the one that the dog's line goes round, and it's the one that she chose. The check refuses only a line that goes round the other.
- Only tested: which jumps are turns, and where their lines lie. The dog goes right round the wing, with no needless detour. A choice stays with its jump, and does nothing while that isn't a turn.

**Unless she chooses a wing, it's the dog's choice.** It takes the shorter way from one obstacle to the next, which doesn't always make the whole run shorter.
- Only tested: it passes the nearer wing, where one is plainly nearer. Its way is no longer than a slow search finds, with the same leaps and the same room round obstacles.

**The dog runs its line at the plan's speed.**
- Proved: at each moment it's that far along the line, to within a centimeter across and down. It counts as in a tunnel just while it's on the line's way through one. Each keyframe is due at the first millisecond when the dog has made that progress, so they fall due in order, and within the run.
- Only tested: the way through a tunnel begins and ends at its mouths, and a jump's progress falls at its bar.

**A signal counts only when the dog is outside a tunnel and has her in view.**
- Proved: it counts just when both of those hold and she's on time. The view ends at exactly 120°, and the reason that a signal is lost is true. A signal has its own flag just when she's on time and it doesn't count.

**Every late signal is named once, with how late it is.**
- Proved: each is put down to exactly one leg, which is flagged and is the one that put her behind. The figure is right to the millisecond. A leg names nothing else, and its signals are in order.
- Only tested: the counts on the page and the sheet are of the flags that they show.

**A turn is flagged just when no fitting signal comes in time.**
- Proved, for the turns that were found: that rule, and that her earliest fitting signal is the one judged. Its shortfall is right to the centimeter, before it's rounded up.
- Only tested: the stretch that's marked on the timeline, and the remedy. At the usual 2 m, a backside that follows a jump leaves room for a signal.

**Any leg beyond her top speed is flagged, and no other is flagged as too fast.**
- Proved: that rule, with no rounding beyond the millisecond at which each keyframe is due. She never arrives sooner than she could run there, and is late only if she couldn't have come sooner. In a run with no flags, she's never late.

**Each change of side is a crossing in front or behind.** The side is judged in *frames*, one every 20 ms and one at the finish.
- Proved: each frame has the two where they are then, and its side follows the rules under "Decisions and limits". No side lasts under a second, unless it's the run's first or last. Every change of side is listed once, and nothing else is. It's "in front" just when she's ahead of the dog as she gets over its line.
- Only tested: the timeline's bands of color. The sheet lists each crossing once, and never says "Cross" while she's waiting.

**Collisions are flagged.**
- Proved: a collision with the dog is flagged at the millisecond when it begins, and at no other. So a run with no such flag has none, at any moment that she can scrub to. A leg is flagged for an obstacle just when it comes within 25 cm of that obstacle's outline, and so is her place if she has only one keyframe.
- Only tested: she's flagged wherever she stands inside a tunnel.

**The flags are listed in order of time.**
- Proved: the list has all of the run's flags, sorted by the moment that each is given.
- Only tested: each is given the right moment, and comes once.

**The map shows where each crossing is made, and where each signal is lost.**
- Proved, taking everything as a rectangle of a given size: each crossing's label is inside the fence and off the numbers. If there's any room that's also off the keyframes and the earlier labels, it gets the nearest.
- Only tested: the rectangles match what's drawn, on a wide screen and on a phone. A far label has its line. Up to four letters at a spot can be read, and a lost signal shows red among any number.

**A piece goes only where she drags it.**
- Only tested: two fingers change nothing, on any pair of things that can be dragged. A drag never passes to another piece, and one from a shared spot takes the right keyframe. The touches are simulated in Chromium.

**What she prints is the whole sheet and nothing else, from any tab.**
- Only tested: every row and flag is there, for routes of up to 450 keyframes, and no control, menu or dialog is. That the focus outline isn't printed was checked by eye.

**A plan stays sound.**
- Proved: no edit leaves the keyframes out of order, without a start or past the finish, or gives an obstacle two numbers.
- Only tested: keyframes follow their obstacles, or the finish, as others are added, deleted and renumbered. A damaged file is refused.

## While she's behind

- She's *behind* from the start of a leg that's too fast until she next reaches a keyframe on time, or else until the finish. A too-fast leg that she begins late is part of the same stretch.
- A late signal has no flag of its own. The flag for the leg that put her behind names each one in the stretch, in order: "Late as a result: signal B by 0.20 s, signal C by 0.10 s". A late keyframe with no signal isn't named, and if no signal is late, there's no such line. On the sheet, the flag and its line are in that leg's row.
- A late signal still doesn't count, and is red in the ring and on the timeline. The counts beside "Flags" and in the sheet's heading are of the flags that are shown.
- A stretch's other mistakes keep their own flags, since easing the first leg may cure none of them. Those are any other leg beyond her top speed, any collision and any missed turn. A second too-fast leg has no line, as the first names all of the stretch's late signals.

## Turns

- A jump's line runs through its bar, without end. The jump is a *backside* if the obstacle before it is at least 2.5 m beyond that line, and a *wrap* if the one after it is at least 1 m behind. It can be both, and a tunnel is neither. That's measured to the nearest centimeter, from a jump's middle or from the tunnel mouth that the dog leaves or enters.
- **A shallower backside isn't noticed.** It has no wing to choose, and no flag if she gives no signal. That's the price of leaving a plain U-turn alone.
- A backside's wing is the side where the dog last crosses the line before the jump, and a wrap's is where it first crosses after. Left and right are the dog's, as it takes the jump. For each turn she chooses "Dog's choice", "Left wing" or "Right wing". The dog has to go right round a chosen wing, so dipping over the line there and coming back by the other doesn't do. If the wing is what leaves no clean way, the page names that jump. The leap leans toward a chosen wing, so a choice can now and then be quicker than "Dog's choice".
- A choice stays with its jump through every edit, and does nothing while the jump isn't that kind of turn. Plans from before there were turns open with "Dog's choice" and 2 m.
- A signal *fits* a wrap if it's "Turn to me" or "Slow down", and a backside if it's "Send out". It also has to count, and to come after the previous obstacle's progress, up to and including the jump's own. The start belongs to jump 1.
- The dog commits 1 to 4 m, as she sets it, before the bar for a wrap, and before it crosses the line for a backside. That's measured along its path, and exactly that far is in time. Her earliest fitting signal is judged. A turn with none in time has one flag, at the moment that the dog commits, or at the start if it's committed by then.
- The timeline marks where a turn's signal is in time. After a tunnel, that begins at the exit, since no signal counts inside. It's outlined in red until it has a fitting signal.
- **If obstacles are so close that the dog commits before any signal could fit, the flag can't be cleared by a signal.** The flag tells her to lengthen the approach, or to shorten the distance unless that's already 1 m. The same goes for a wrap at jump 1, if its run-up of about 4 m is less than the distance.

## Decisions and limits

- The ring is 36 by 22 m, and holds up to 30 obstacles. A tunnel is 5 m long, and can bend to a half circle.
- Obstacles that are under a meter apart may be called blocked, though a line could squeeze through, since the pathfinder keeps 30 cm from their sides. No real course is that tight.
- The dog keeps one speed, and the "Dog's choice" of wing is the shorter way round. That's measured from a stride after one obstacle to a stride before the next, by corners that stand 90 cm wide of a wing or tunnel, before the line is rounded into a curve. She runs straight between keyframes. Neither needs time to speed up or to turn, so a leg can pass that she couldn't run from a standstill. Leave a margin.
- A signal is due when she says that it is, even with the dog already over the jump. It's late only if she can't reach its keyframe by the time that the dog reaches its progress. Lateness carries over until she catches up. Only at a turn does the page judge whether a signal is the right one, and early enough for the dog to act on. That flags the turn, and leaves the signal's own verdict alone.
- The dog sees 120° to either side of its nose, at any distance. No obstacle hides her, since she's much taller than a tunnel. At the instant that it doubles back, it faces the way that it's running then.
- The side is taken along the way that the dog is running. So a dog that wraps round a wing can change sides while she stands still, and that's listed as a crossing too. The side holds while the dog is in a tunnel, or while she's within both 11° and 2 m of the line through its nose and tail. A crossing is still named, labeled in the ring and printed where she last got over that line, even if the dog was in a tunnel then.
- A new side counts only if it goes on to hold for a full second, or until the finish. Otherwise the earlier side carries on through it, with no crossing at either end. The run's first side always counts. This is a rule of thumb, which goes by time alone. So a wrap that takes a second or more still gives two crossings, as a backside can for a dog that runs at about 3 m/s or less, and two real crossings that are under a second apart give none.
- If she's waiting both in the frame where a crossing is made and in the one before, the sheet says "Stay put and change hands" in place of "Cross". She waits from her arrival at a keyframe until she reaches a next one at the same place, both moments included, and from her arrival at her last. If she stops between those two frames, the sheet says "Cross" with the leg that she ran, and not with the wait that follows.
- A collision is coming within 70 cm of the dog, or running or standing within 25 cm of an obstacle, which includes being inside a tunnel. The dog is out of her reach in a tunnel. Touches that are within a quarter of a second of each other are one collision.
- In the ring and on the map, a crossing's label goes in the nearest room to its crossing, in any direction. If its middle is over 1 m away, a thin line joins the two. It keeps off keyframes and other labels if the ring has any room, and always off the obstacles' numbers. Earlier crossings get their room first, and labels need more of it on a phone, where they're drawn larger.
- Where keyframes would cover each other in the ring or on the map, each is drawn as a dot, with a thin line to its letter in the nearest room. A letter is red just when its signal doesn't count, and the dot is red if any signal there doesn't.
- **No more than four letters are sure to be readable at one spot.** Five or more keyframes within about 45 cm of one of them, or 75 cm on a phone, stay in a pile, as do any for which the ring has no room. If any of their signals doesn't count, a red one is on top. The timeline doesn't set letters aside.
- A drag from a shared spot or one of its letters moves the selected keyframe, if that's one of them. Otherwise a letter that's set aside moves its own keyframe, and the spot moves the last one there. A click on a letter selects it.
- Two fingers never edit the plan. When a second one lands anywhere on the page, any drag goes back, and nothing is moved or added until both have lifted. A pinch on the grass still zooms. A drag also stops if a key or another pointer selects a different piece.
- A keyframe after the last obstacle belongs to the finish, so it moves on when an obstacle is added.
- Tabs share one plan. If a tab has slept through another's save, it shows the newer plan in place of making her change, and says so.
- Deleting an obstacle deletes the keyframes on the way to it. The page says so, and it can be undone.

## The code

In site/src, rules/ has the rules and their claims, with no vars or views. Begin with run.stet. Turns are found in turn.stet, steered by detour.stet, checked in wing.stet and judged in commitment.stet. behind.stet finds each leg's late signals. labels.stet places letters and labels, in the free ground that room.stet keeps. The longer proofs are in rules/proofs, and rules/survey.stet is what the outlines are tested against, as rules/slow_search.tests is for the dog's line. state/ has the open plan, the playhead and the gestures, and views/ draws them. words.stet, advice.stet and walk.stet put a run into words.

The page uses Stet's look, icons, tabs, menus, dialog, toasts, tooltips, shortcuts, data_table, sortable, zoomable and undo. It leaves out panes, since the ring has a fixed shape and gains nothing from a divider, and uploads, since a plan's file is read on the spot and sent nowhere.
