# Dog and Handler Paths

A planner for a dog agility run. It plays the dog and its slower handler on one timeline, tracks which side the dog is on, and flags late signals, collisions and legs that she can't run.

- **Course.** Click the grass to add a jump, or use the buttons. Drag obstacles to move, turn or renumber them. Each number stands on the side to take it from, and the dog finds its own line.
- **Handling.** Set both speeds. Scrub to a moment, and click where you want to be then. Drag that keyframe in the ring or on the timeline, and give it a hand signal. Keyframes are tied to the dog's progress, so their timing follows any change to the course.
- **Walk.** Print a map, with directions in paces, for walking the course.

The page opens on a sample with one mistake in it. Drag D a little to the left on the timeline, and its three flags go. The plan is saved in the browser, and the Plans menu keeps others in files.

It's written in Stet, whose pages are experimental, and it has been tried only in Chromium. These need Node 22.15 or later:

    stet run --watch    # serves the page, and prints its address
    stet test           # runs the tests, some of them in Chromium
    stet prove          # proves the claims
    stet release        # writes the site to site/dist

## The rules, and how they're kept

**The dog takes every obstacle once, in numbered order and from its marked side.** This is checked on every run. A pathfinder that isn't proved proposes a line, and it's proved that a line which passes the check is unbroken, goes in and out of each of the plan's obstacles just once, in order and the right way, and touches no wing or tunnel wall. If no such line is found, the page names the obstacle and shows no run. These are only tested: that a line is found when obstacles stand apart, the obstacles' outlines, where their numbers stand, and the test of whether two lines meet.

**A signal counts only when the dog is outside a tunnel and has her in view.** It's proved that a signal counts just when those both hold and she's on time, and that every other signal is flagged. It's also proved that the dog sees someone who's level or ahead, and not someone straight behind. The exact edge of its view is only tested, and so is working out where the dog is at a given time, including whether that's in a tunnel.

**Any leg beyond her top speed is flagged.** Given the time that each keyframe is due, this is proved, with no rounding. It's also proved that she never arrives sooner than she could run there, and is late only if she couldn't have come sooner. Turning the dog's progress into those times is only tested.

**Each change of side is a crossing in front or behind.** It's proved that every change from one frame to the next is listed once, that nothing else is, and that it's "in front" just when she's ahead of the dog. Deciding when a side is clear enough to count is only tested.

**Collisions are flagged.** It's proved that each collision with the dog is found in the frame where it begins. There are 50 frames a second, so the slightest graze can fall between two. Putting those among the flags is only tested, as are collisions with obstacles.

**A plan stays sound.** It's proved that no edit leaves the keyframes out of order, without a start or past the finish, or gives an obstacle two numbers. That keyframes follow their obstacles through a renumbering, and that a damaged file is refused, are only tested.

Nothing that's drawn is proved. Page tests read back the ring, the timeline, the flags and the sheet against a course that was worked out by hand, and try interrupted drags, two tabs, full storage and a phone's screen.

## What was decided where the brief is silent

- The ring is 36 by 22 m, and holds up to 30 obstacles. A tunnel is 5 m long, and can bend to a half circle.
- The dog keeps one speed, and takes the shorter way round a wing. She runs straight between keyframes. Neither needs time to speed up or to turn, so leave a margin.
- A signal is late if she can't reach its keyframe by the time that the dog reaches its progress. Lateness carries over until she catches up. The page doesn't judge whether a signal is the right one, or early enough for the dog to act on.
- The dog sees 120° to either side of its nose, at any distance, and obstacles don't hide her.
- The side is taken along the way that the dog is running. So a dog that wraps round a wing can change sides while she stands still, and that's listed as a crossing too. The side holds while the dog is in a tunnel, or while she's within both 11° and 2 m of the line through its nose and tail.
- A collision is coming within 70 cm of the dog, or running within 25 cm of an obstacle.
- Deleting an obstacle deletes the keyframes on the way to it. The page says so, and it can be undone.

## The code

In site/src, rules/ has the rules and their claims, with no vars or views. Begin with run.stet. state/ has the open plan, the playhead and the gestures, and views/ draws them. words.stet, advice.stet and walk.stet put a run into words.

The page uses Stet's look, icons, tabs, menus, dialog, toasts, tooltips, shortcuts, data_table, sortable, zoomable and undo. It leaves out panes, since the ring has a fixed shape and gains nothing from a divider, and uploads, since a plan's file is read on the spot and sent nowhere.
