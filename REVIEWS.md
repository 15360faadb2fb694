# Reviews

Bugs 3 and 4 of each review are still open, and the others have been fixed. The owner has answered the questions: a backside now needs 2.5 m, and the rest stay as built.

## 2027-01-09, at 580d964

I read the code and its claims, and used the built page in Chromium by mouse, keys and touch. I tried interrupted drags, undo, reordering, zoom, two tabs, damaged files, replacing a plan and getting it back, and printing to PDF from each tab. With 30 obstacles and 3,101 keyframes, the page opens in about 5 s and takes an edit in 2 s. Some 200,000 random plans went through the rules and the sheet's directions, with no panic. I found no wrong flag, late signal or figure.

Places are meters across and down, and angles are clockwise from rightward. A progress of 1.00 is obstacle 1. Unless a case says otherwise, the dog runs 5.0 m/s, her top speed is 4.0 m/s, and it commits at 2 m. "The row" is jumps at (8, 10), (14, 10), (20, 10) and (26, 10), all at 0°.

### Bugs, worst first

**1. The browser's Print drops most of a long route, and its flags.**
- *Input:* any plan with 84 keyframes or more, printed by the browser's own command while the Course or Handling tab is open. I used the row, with 90 keyframes, every 0.05 of progress. They go from (3, 13) in steps of 10 cm across, and the last is at (30, 13).
- *Right:* 90 rows and one flag, as it prints from the Walk tab. The route is what she takes into the ring, and TICKET.md says that the count of flags is the number that she can see.
- *Seen:* rows A to H, then four pages with no rows. The heading says "1 flag" and none is printed. Nothing says that rows are missing. It's 2 to 10 rows, by the size of the window, and 83 keyframes print in full. The test "the browser's own Print gives the whole sheet" has 80 keyframes, and the same steps fail with 90.

**2. A late signal can't be seen in the ring if she gives another from the same spot.**
- *Input:* the row, with A at (10, 13), and B at (14, 13) at 1.00 with "Go on". Select B, press `]` and `k` to wait there, and give the new keyframe C "Go on".
- *Right:* B is 0.20 s late, and README.md and TICKET.md say that it's red in the ring.
- *Seen:* the ring and the sheet's map show one white diamond, lettered C, and no B. The flag and the timeline are right. Its remedy, "Bring the two closer in the ring", goes wrong too: a click on the flag selects B, but a drag from that spot moves C.

**3. After an interrupted touch on a slider, the page shows a speed that the plan doesn't have.**
- *Input:* on a phone's screen, open "Club night", and drag "Your top speed" to 5.3 m/s. Have the system cancel the touch before the finger lifts (I sent Chromium a `touchCancel`). Then tap Walk, or reload.
- *Right:* the speed either goes back, as a dragged keyframe does, or is kept. README.md says that the plan is saved in the browser.
- *Seen:* the page goes on showing 5.3 m/s and "No flags", with nothing saved and Undo disabled. The sheet then says "at most 3.5 m/s" and "1 flag", and a reload gives 3.5 m/s. "Dog's speed" is left unsaved in the same way.

**4. A course is called blocked though its obstacles are more than a meter apart.**
- *Input:* jump 1 at (7.6, 7.9) at 225°, with "Right wing" for its wrap, and jump 2 at (10.9, 7.6) at 120°, with "Left wing" for its backside. Their nearest wings are 1.4 m apart.
- *Right:* a run, since README.md allows a false "blocked" only under a meter. This line passes the program's own checks, by both chosen wings, and keeps the pathfinder's 30 cm: (9, 9.3), (7.9, 8.2), (7.3, 7.6), (7, 7), (7.8, 6.2), (8.8, 6.4), (9.15, 7.05), (9.3, 8), (11, 9), (12.6, 9.2), (13, 8), (12, 6.4), (11.15, 7.17), (10.65, 8.03), (10.4, 8.5).
- *Seen:* "The dog has no clean way to take obstacle 1". With no wing chosen, jumps at (4.4, 5.4) at 25°, (7.9, 6.6) at 210°, (6.4, 4.9) at 335° and (5, 7.5) at 255° are blocked at obstacle 3, though no gap is under a meter. It's rare, and no random course with gaps of 1.5 m or more was blocked.

**5. The focus outline is printed through the sheet's last line.**
- *Input:* in "Club night", click D on the timeline, press the left arrow, and use the browser's Print, on Letter paper.
- *Right:* just the sheet.
- *Seen:* green rules at the page break, one of which strikes out "A pace is 75 cm…".

### For the owner to decide

Each of these follows a rule in README.md, but could hurt a handler.

- **One stretch can still have many flags,** which is README.md's open question. "Club night" at 1.5 m/s has six. And one mistake can give two: take jumps at (18, 10) at 0° and (12, 6) at 180°, at 5.5 and 3.5 m/s, with A at (23, 13.5) and "Turn to me" at (23, 10) at 0.45. Leg A–B names the late signal, and the wrap's flag then tells her to give "Turn to me" in the marked stretch, where it already is.
- **A turn's flag can be beyond any signal when the jumps are far apart.** README.md gives that limit only for close ones. Jumps at (10, 10) at 90° and (20, 11.1) at 270° are a plain U-turn, but count as a backside, and the dog crosses jump 2's endless line just after jump 1. From (15, 15), "Send out" at 1.01 is "0.8 m too late", with 10 m still to run. The remedy says to give a longer approach, and with jump 2 at (33, 11.1) it's 0.9 m too late. With jump 2 at (20, 10.9) there's no turn.
- **She's waiting only if two keyframes match to the centimeter,** which is hard to do by hand. I dragged one onto another, and it landed 1 cm off. The sheet then said "Turn left, 1 pace" and "Turn right, 4 paces", for a wait and a run straight on. A change of side in such a wait is "Cross", and not "Stay put and change hands".
- **When she's late, a row gives the side from before its own crossing.** Take jumps at (5, 10) and (25, 10) at 0°, with A at (32, 16), and B at (32, 7) at 1.10. Row B says "Cross in front", and then that the dog is "on your left", as it was when B was due. At B it's on her right.
- **"Dog's choice" can be much slower than the same wing when it's chosen.** With jumps at (13.1, 7.2) and (10.8, 9.3), both at 325°, and the dog at 5.5 m/s, it takes the backside by the right wing in 3.43 s. "Right wing" takes 2.86 s. So the slower line may give her time that a real dog wouldn't.
- **Two limits that the owner has accepted give "No flags" to routes that she couldn't run.** She can go 2.4 m out and straight back at her top speed. And she can run over the dog's line and back within a second, with no crossing listed.

### What's called proved

- The flags' order is proved only against `Run.time_of`, which has no claim. README.md now says so.
- `warns_the_dog` is met by any early keyframe that the dog can see, even one with no signal, so it adds nothing to `flags_missed_turns`. README.md no longer gives it as a separate result.
- The tests that a line is found keep the obstacles' middles at least 5 m apart, which "stand apart" didn't say. README.md now does.

## 2027-01-09, second review, at a9ce40c

I read the code, and used the built page in Chromium where the first review hadn't. I tried two fingers, a phone held sideways, where labels and numbers are drawn, keys behind the help and in the name field, Delete and Undo during a reorder, storage that's full or denied, dark mode, and five odd course names saved to a file and opened again. Touches were sent through Chromium, and not on a real phone.

About 1,700 random steps by mouse and keys, some with a key pressed in mid-drag, gave no panic, and each session ended showing what a reload shows. With 30 obstacles and chosen wings, the slowest step of a drag took 0.2 s with 3 tunnels, and 1 s with 29. I found no wrong flag, late signal or figure. The first review's bugs are still open, and places are given as they are there.

### Bugs, worst first

**1. With two fingers on two pieces, one piece jumps across the ring to the other, and that's saved.**
- *Input:* open "Club night" on a phone's screen, 390 by 844. Put a finger on keyframe B, then another on G, and pinch them together by about 20 pixels each.
- *Right:* the ring zooms, as it does for a pinch on the grass, or B follows its own finger. G shouldn't go anywhere that its finger didn't.
- *Seen:* B stays, and G goes from (15.6, 6.6) to (18, 16.1), under the first finger. The plan has 4 flags in place of 1, also after a reload. On the Course tab, spreading two fingers from jumps 2 and 12 moves jump 12 from (23.5, 5.2) to (10.7, 19). It also happens if a second finger just rests on a piece during a drag. Undo puts it back, if she notices.

**2. A crossing's label can be meters from the crossing, beside the wrong leg, in the ring and on the sheet's map.**
- *Input:* open the page, on "Club night".
- *Right:* "in front" is at or next to (20.9, 10.6), halfway along leg D–E. README.md says that a crossing is labeled where she got over the dog's line, and lets the label move to room that's nearby. There's room half a meter up that leg, where the label goes once D is moved 0.25 of progress earlier.
- *Seen:* it's at (20.9, 14), 3.5 m away and on the far side of D, between legs B–C and C–D. Nothing joins it to the crossing. So the map has her crossing before D, and the table has it after. In "Wraps to solve" she never leaves (10, 14), but one "behind" stands by itself at (10, 8.5), across the dog's line.

**3. On a phone held sideways, a swipe doesn't scroll to the timeline or the flags.**
- *Input:* open the page on a touch screen of 844 by 390, or 667 by 375, and swipe up on the grass without zooming in.
- *Right:* the page scrolls. The ring is taller than the screen, and Play, the timeline, the speeds and the flags are all below it.
- *Seen:* nothing moves, and a swipe that begins on a keyframe drags it. Only the top bar scrolls the page, and my best swipe from there went 65 pixels, where Play needs over 200. With the bar scrolled off, the ring fills the screen, and no swipe on the grass goes up or down. She has to turn the phone upright.

**4. A tunnel's number is cut in half at the fence, so 12 reads as 2.**
- *Input:* make obstacle 12 a straight tunnel at 0°, and drag it left until it stops, at (3, 4).
- *Right:* "12", whole. The numbers are all that give the order and the side on the map.
- *Seen:* the number's middle is on the ring's edge. The sheet's map shows half a disc with "2" in it, so it has two 2s and no 12.

### For the owner to decide

- **A double-click on the grass moves a keyframe, and doesn't zoom.** Stet's zoomable says that a double-click zooms, as it does on most maps. In "Club night", click E on the timeline, and double-click at (26, 9) to look closer. E moves there, and that's saved.
- **A blocked course may not name the obstacle that's in the way.** In "Club night", drop jump 12 at (12.5, 18.5), just past jump 2. The page says that there's no clean way to take obstacle 3, and to give it and the one before it more room. It doesn't mention 12.
