# Dog and Handler Paths

This is a web page for planning a dog agility run. In agility, a handler guides a much faster dog through numbered jumps and tunnels, so she has to work out where she can be in time to signal it. You lay out the course, say where you'll be and what you'll signal, and the page plays you and the dog together. It shows which side of you the dog is on, and flags whatever won't work, such as a late signal or a collision. Then it prints a route to practice while you walk the course.

## Starting it

You need Stet, the language that it's written in, and Node 22.15 or later. Run this in the project's folder, and open the address that it prints:

    stet run --watch

The page needs no server of its own, and saves your plan in the browser. Stet's pages are experimental, and this one has been tried only in Chromium.

It opens on a sample called "Club night", which has one mistake in it. Click D on the timeline, under the ring, and press the left arrow four times. You then set off for E sooner, and the flag goes.

## Planning and printing a run

The page has a tab for each of three steps.

1. On **Course**, you lay out the obstacles. Click the grass to add a jump, or use the buttons. Drag obstacles to move, turn or renumber them. Each number stands on the side to take it from, and the dog finds its own line.
2. On **Handling**, you set both speeds and plan your route. Move the timeline to a moment, and click the grass where you want to be then. That makes a *keyframe*, which has a letter and can have a hand signal. Drag it in the ring to change where it is, or on the timeline to change when.
3. On **Walk**, you print a map, with directions in paces.

Here's a whole run to try. The ring is marked in meters across and down, and your figures will differ a little unless you click the exact spots.

1. Open the **Plans** menu, and choose **New, empty ring**. If it asks whether to replace your plan, agree.
2. Click **Add jump** three times, which makes a row of three jumps.
3. Open **Handling**, and click the grass at 10 m across and 20 m down. That moves keyframe A, where you start.
4. Click **Next obstacle**, the button to the right of Play, twice. The dog is now over jump 2.
5. Click the grass at 20 m across and 20 m down, which makes keyframe B. Set its **Signal** to "Go on". Your top speed is 3.5 m/s, so there's a flag:

       Leg A–B needs 5.5 m/s
       Late as a result: signal B by 1.04 s

6. Drag B left to 15 m across. The flag goes, and "Good signals" is 1 of 1.
7. Open **Walk**, and click **Print**. The sheet's last row is:

   | At | Get there | Stand | The dog is | Signal |
   |-|-|-|-|-|
   | B | Set off, 7 paces (2.8 m/s) | 3.0 m past and 3.0 m right of jump 2 | over jump 2, on your left | Go on, left hand |

The page holds one plan at a time, and the Plans menu keeps others in files. The Help button lists the keys.

## The rules, and what's proved

Each subject below gives its rules, and then says how they're kept. *Proved* means that Stet's prover has shown it for every plan, and *only tested* means that it holds for the plans that the tests try. From here on, "she" is the handler.

Three gaps apply to all of the subjects.

- **Nothing that's drawn, worded or printed is proved.** The proofs end at the worked-out run, with its flags and late signals, and at the places for the labels on the map. Page tests read back the ring, the timeline, the flags and the sheet against courses that were worked out by hand, and they follow both examples above.
- **It isn't proved that a plan gets a run.** The proofs say nothing if the code panics, and the search for the dog's line may miss one that exists. It's tested that a line is found, by either wing of a jump, when the obstacles' middles are at least 5 m apart.
- **The obstacles' outlines are only tested,** since the prover can't follow sines. At every heading and bend, each is compared with one that's worked out separately, and its number has to stand on the marked side. The proofs take these outlines as given.

### The course and the dog

- The ring is 36 by 22 m, and holds up to 30 obstacles. A jump has a bar with a *wing* at each end. A tunnel is 5 m long, and can bend to a half circle.
- The dog takes every obstacle once, in numbered order and from its marked side. This is checked on every run. If no line is found that passes the check, the course is *blocked*, and the page names an obstacle and shows no run.
- The dog runs its line at one speed, and needs no time to speed up or to turn.
- Its *progress* is counted in obstacles. So 0 is the start, 1.00 is obstacle 1's bar or entry, and 1.50 is halfway from there to obstacle 2.

**Proved:** A line passes the check just when it's unbroken, goes in and out of each obstacle once, in order and the right way, and touches no wing or tunnel wall. At each moment the dog is as far along it as its speed has taken it, to within a centimeter across and down. It counts as in a tunnel just while it's on the line's way through one.

**Only tested:** The dog never turns back on the way to an obstacle that's straight ahead, though the check allows any detour that's clean. The way through a tunnel begins and ends at its mouths, and a jump's progress falls at its bar.

### Keyframes and her pace

- A keyframe is *due* when the dog reaches its progress, so its timing follows any change to the course. One that's after the last obstacle belongs to the finish, so it moves on when an obstacle is added.
- Deleting an obstacle deletes the keyframes on the way to it. The page says so, and it can be undone.
- A *leg* is her way from one keyframe to the next. She runs it straight, and never above her top speed. Any leg that needs more than that is flagged as too fast.
- She's *late* at a keyframe only if she can't reach it by the time that it's due, and that carries over until she catches up.
- She's *waiting* from her arrival at a keyframe until she reaches a next one at the same place, both moments included, and from her arrival at her last.

**Proved:** Each keyframe is due at the first millisecond when the dog has made its progress, so they fall due in order, and within the run. A leg is flagged as too fast just when it's beyond her top speed, with no rounding beyond that millisecond. She never arrives sooner than she could run there, and is late only if she couldn't have come sooner. In a run with no flags, she's never late. No edit leaves the keyframes out of order, without a start or past the finish, or gives an obstacle two numbers.

**Only tested:** Keyframes follow their obstacles, or the finish, as others are added, deleted and renumbered.

### Signals

- A signal *counts* only when she's on time for it, and the dog is outside a tunnel and has her in view. Otherwise it's *lost*, and is red in the ring and on the timeline.
- The dog sees 120° to either side of its nose, at any distance. No obstacle hides her, since she's much taller than a tunnel. At the instant that it doubles back, it faces the way that it's running then.
- A signal is due when she says that it is, even with the dog already over the jump. Only at a turn does the page judge whether it's the right one, and early enough for the dog to act on.
- A lost signal has its own flag, unless it's late.

**Proved:** A signal counts just when those three things hold. The view ends at exactly 120°, and the reason that a signal is lost is true. A signal has its own flag just when she's on time and it doesn't count.

### When she falls behind

- She's *behind* from the start of a leg that's too fast until she next reaches a keyframe on time, or else until the finish.
- That leg's flag names each signal that's late in that time, in order: "Late as a result: signal B by 0.20 s, signal C by 0.10 s". A late keyframe with no signal isn't named, and if no signal is late, there's no such line. On the sheet, the flag and its line are in that leg's row.
- Her other mistakes in that time keep their own flags, since easing the first leg may cure none of them. Those are any collision, any missed turn, and any other leg that's too fast. Such a leg has no line, as the first one names all of the late signals.

**Proved:** Each late signal is put down to exactly one leg, which is flagged and is the one that put her behind. The figure is right to the millisecond. A leg names nothing else, and its signals are in order.

### Turns and their wings

- A *turn* is a jump where the dog has to go round a wing. A jump's line runs through its bar, without end. The jump is a *backside* if the obstacle before it is at least 2.5 m beyond that line, and a *wrap* if the one after it is at least 1 m behind. It can be both, and a tunnel is neither. That's measured to the nearest centimeter, from a jump's middle or from the tunnel mouth that the dog leaves or enters.
- A backside's wing is the side where the dog last crosses the line before the jump, and a wrap's is where it first crosses after. Left and right are the dog's, as it takes the jump.
- For each turn, she selects the jump on the Course tab and chooses "Dog's choice", "Left wing" or "Right wing". A choice stays with its jump through every edit, and does nothing while the jump isn't that kind of turn.
- The dog goes right round the wing that she chose, so dipping over the line there and coming back by the other doesn't do. The wing is checked on every run. If it's what leaves no clean way, the course is blocked at that jump.
- "Dog's choice" is the shorter way from one obstacle to the next. That's measured from a stride after one to a stride before the next, by corners that stand 90 cm wide of a wing or tunnel, before the line is rounded into a curve. It doesn't always make the whole run shorter, and since the leap leans toward a chosen wing, a choice can now and then be quicker.

**Proved:** The wing that's reported for a turn is the one that the dog's line goes round, and it's the one that she chose. The check refuses only a line that goes round the other.

**Only tested:** The right jumps are found to be turns, and their lines lie in the right places. The dog goes right round the wing, with no needless detour. A choice stays with its jump, and does nothing while that isn't a turn. Left to itself, the dog passes the nearer wing, where one is plainly nearer. Its way is no longer than a slow search finds, with the same leaps and the same room round obstacles.

### Signaling a turn

- A signal *fits* a wrap if it's "Turn to me" or "Slow down", and a backside if it's "Send out". It also has to count, and to come after the previous obstacle's progress, up to and including the jump's own. The start belongs to jump 1.
- The dog *commits* 1 to 4 m before a turn, as she sets it. That's measured along its path, back from a wrap's bar or from where it crosses a backside's line. Her earliest fitting signal is judged, and exactly that far is in time.
- A turn with no fitting signal in time is *missed*. It has one flag, at the moment that the dog commits, or at the start if it's committed by then. That doesn't change whether the signal itself counts.
- A turn's *window* is when a signal for it would be in time, and the page calls it "the stretch that's marked on the timeline". After a tunnel it begins at the exit, since no signal counts inside. It's outlined in red until it has a fitting signal.
- If the dog commits before any signal could fit, there's no window, and no signal can clear the flag. That happens if obstacles are close, or at a wrap at jump 1 if its run-up of about 4 m is less than the distance. The flag tells her to lengthen the approach, or to shorten the distance unless that's already 1 m.

**Proved:** Each turn that was found is flagged just when no fitting signal comes in time, and her earliest fitting signal is the one judged. Its shortfall is right to the centimeter, before it's rounded up.

**Only tested:** The window and the flag's remedy are right. At the usual 2 m, a backside that follows a jump leaves room for a signal.

### Sides and crossings

- The *side* is the one that the dog is on as she faces the way that it's running. It's judged in *frames*, one every 20 ms and one at the finish.
- The side holds while the dog is in a tunnel, or while she's within both 11° and 2 m of the line through its nose and tail.
- A new side counts only if it goes on to hold for a full second, or until the finish. Otherwise the earlier side carries on through it. The run's first side always counts.
- Each change of side is a *crossing*. It's "in front" if she's ahead of the dog as she gets over its line, and otherwise "behind". It's named, labeled and printed where she last got over that line, even if the dog was in a tunnel then.
- A dog that wraps round a wing can change sides while she stands still, and that's a crossing too. If she's waiting both in the frame where it's made and in the one before, the sheet says "Stay put and change hands" in place of "Cross". If she stops between those two frames, it says "Cross" with the leg that she ran, and not with the wait that follows.

**Proved:** Each frame has the two where they are then, and its side follows these rules. No side lasts under a second, unless it's the run's first or last. Every change of side is listed once, with the time and place where she got over the line, and nothing else is. It's "in front" just when she's ahead of the dog then.

**Only tested:** The timeline's bands of color show these sides. The sheet lists each crossing once, and never says "Cross" while she's waiting.

### Collisions

- She collides with the dog if she comes within 70 cm of it, unless it's in a tunnel. Touches that are within a quarter of a second of each other are one collision.
- She collides with an obstacle if she runs or stands within 25 cm of it, which includes being inside a tunnel.

**Proved:** A collision with the dog is flagged at the millisecond when it begins, and at no other. So a run with no such flag has none, at any moment that the timeline can show. A leg is flagged for an obstacle just when it comes within 25 cm of that obstacle's outline, and so is her place if she has only one keyframe.

**Only tested:** She's flagged wherever she stands inside a tunnel.

### The list of flags

- The flags are listed in order of time. The counts beside "Flags" and in the sheet's heading are of the flags that are shown.

**Proved:** The list has all of the run's flags, sorted by the moment that each is given.

**Only tested:** Each flag is given the right moment and comes once, and the counts are right.

### Labels and letters

These rules hold both in the ring and on the sheet's map.

- A crossing's label goes in the nearest room to its crossing, in any direction. If its middle is over 1 m away, a thin line joins the two. It keeps off keyframes and other labels if the ring has any room, and always off the obstacles' numbers. Earlier crossings get their room first, and labels need more of it on a phone, where they're drawn larger.
- Where keyframes would cover each other, each is drawn as a dot, with a thin line to its letter, which is set aside in the nearest room. A letter is red just when its signal is lost, and the dot is red if any signal there is.
- No more than four letters are sure to be readable at one spot. Five or more keyframes within about 45 cm of one of them, or 75 cm on a phone, stay in a pile, as do any for which the ring has no room. If any of their signals is lost, a red one is on top.

**Proved:** Taking everything as a rectangle of a given size, each crossing's label is inside the fence and off the numbers. If there's any room that's also off the keyframes and the earlier labels, it gets the nearest.

**Only tested:** The rectangles match what's drawn, on a wide screen and on a phone. A far label has its line. Up to four letters at a spot can be read, and a lost signal shows red among any number.

### Dragging

- A drag from a shared spot or one of its letters moves the selected keyframe, if that's one of them. Otherwise a letter that's set aside moves its own keyframe, and the spot moves the last one there. A click on a letter selects it.
- A drag never passes to another piece. It stops if a key or another pointer selects a different one.
- Two fingers never edit the plan. When a second one lands anywhere on the page, any drag goes back, and nothing is moved or added until both have lifted. A pinch on the grass still zooms.

**Only tested:** All of these are tested, as are drags that are interrupted. Two fingers are tried on every pair of things that can be dragged, with touches that are simulated in Chromium.

### Saving and printing

- The browser's tabs share one plan. If a tab has slept through another's save, it shows the newer plan in place of making her change, and says so.
- A damaged file is refused. Plans from before there were turns open with "Dog's choice" and 2 m.
- What she prints is the whole sheet and nothing else, whether Course, Handling or Walk is open.

**Only tested:** Saving is tried with two tabs, full storage, and old and damaged files. Every row and flag is printed, for routes of up to 450 keyframes, and no control, menu or dialog is. That the focus outline isn't printed was checked by eye.

## Known limits

These come from the rules.

- She needs no time to speed up or to turn, so a leg can pass that she couldn't run from a standstill. Leave a margin.
- A backside that's less than 2.5 m deep isn't noticed. It has no wing to choose, and no flag if she gives no signal. That's the price of leaving a plain U-turn alone.
- The second for which a side has to hold is a rule of thumb, which goes by time alone. A wrap that takes a second or more still gives two crossings, as a backside can for a dog that runs at about 3 m/s or less. Two real crossings that are under a second apart give none.

These are faults that haven't been fixed.

- A course can be called blocked though a line could get through, even with gaps of over a meter. The search keeps 30 cm from the obstacles' sides, and has blocked four jumps that were at least 1.1 m apart. The message may not name the obstacle that's in the way.
- On a phone that's held sideways, a swipe on the ring doesn't scroll to the timeline.
- An interrupted touch on a slider leaves a value showing that isn't saved.
- A tunnel's number can be cut off at the fence.
- Her call, such as "Go on", can cover a crossing's label in the ring.
- Keyframes that are close in time can cover each other on the timeline, which doesn't set letters aside.

## The code

    stet test       # runs the tests, some of them in Chromium
    stet prove      # proves the claims
    stet release    # writes the site to site/dist

The code is in site/src, and each file's tests are beside it.

- **rules/** has the rules and their claims, with no vars or views. Begin with run.stet, which plays a plan out, and run_spec.stet, which says what its claims mean. Turns are found in turn.stet, steered by detour.stet, checked in wing.stet and judged in commitment.stet. behind.stet finds each leg's late signals. layout.stet arranges the keyframes and labels, by way of labels.stet and the free ground that room.stet keeps. The longer proofs are in rules/proofs.
- **state/** has the open plan in document.stet, the playhead in playback.stet, and dragging in grip.stet.
- **views/** draws them, and words.stet, advice.stet and walk.stet put a run into words.
- **The tests** take their courses from rules/fixtures.tests, and their random ones from rules/scatter.tests. They check the outlines against rules/survey.stet, and the dog's line against rules/slow_search.tests. Those two and the spec functions are written apart from the code that they check, and should stay so.

The page uses Stet's look, icons, tabs, menus, dialog, toasts, tooltips, shortcuts, data_table, sortable, zoomable and undo. It leaves out panes, since the ring has a fixed shape and gains nothing from a divider, and uploads, since a plan's file is read on the spot and sent nowhere.
