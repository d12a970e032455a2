# Reviews

## 2027-01-08, of 9947b39

I found two bugs, and neither is in Hint. Each input below begins with nothing saved.

### Bugs, worst first

**1. A star can be lost for good while another window is being rigged.** It's rare, and depends on timing.

- **Input.** Open the page in two windows. In the second, choose Black Tuesday, press Show me a way, and Tab to the Lever. In the first, on Monday, thread the Pulley and Hat stand 2, press Hurry, and start. Go to the second, and hold Left or Right (30 presses a second) until Monday's lunch has ended.
- **Right answer.** Monday's ticket shows ★ 12 yd, and still does after a reload. README.md says that a win with your own rig earns a star, and that tabs share their records. The second window changed only another day's rig.
- **What it did.** The notice read Uninformed, but the ticket had no star, and the save had no record. Nothing gave a warning. Where I logged the saves, the first window had saved the record, and it was gone after a reload. That happened in 1 of 54 runs at full speed, and in 5 of 45 with the second window's processor throttled to a quarter, some of them on a busy machine. These were two windows of a real Chromium, driven by the DevTools protocol.

**2. After a fall, a lever rings though no tape has touched it.**

- **Input.** On Black Tuesday, move the Lever by 42 presses of Right and then 23 of Up, to (870, 200). Thread the Pulley, Hat stand 1, Hat stand 2 and Drum 2, and start.
- **Right answer.** The lever stays level, and the clerk sleeps. README.md says "Falling tape tips a lever only once it has landed on the pan", and the poster that it rings "when a loop sags onto its pan". Here the tape is strung below the pan, and drops away from it.
- **What it did.** About three seconds in, once the hat stands had fallen, the lever tipped, "Ding!" showed, and the clerk woke. No tape had come within 17 inches of the middle of the pan, which reaches 6 to each side.
- **It also alters the act and its notice.** On Black Monday, move the Lever by 31 presses of Right and then 14 of Up, to (830, 320). Thread the Clerk, Lamp 2, Ceiling fan 2, Lamp 1 and Ceiling fan 1, and start. The tape has stayed 15 inches or more from the middle of the pan when the threaded clerk is woken. The notice says "The bell rang with 18.2 seconds of lunch to go."

### For the owner to decide

These look deliberate, but could hurt or puzzle a player. I saw each on the page.

- **Should a rig that only Hint has touched displace the one put aside?** On Monday, thread the Pulley and Hat stand 2. Press Reset, Hint and Show me a way, and reload. My rig now gives the opening rig with one hint, and the player's winning rig is gone. That follows the ticket, but a player who's stuck is likely to press just those buttons.
- **Should damage outside the rigs cost everything?** With a save that's cut short by three characters, or has one record as `"12"`, or an unknown last day, every star and rig is gone, with no warning. The next change writes over the damaged save.
- **Should a hint that's blocked do more?** On Monday, move Hat stand 1 by 20 presses of Right, and Hat stand 2 by 38 of Left. Hint then only says which piece is in the way. That's true, and README.md tells of it, but the ticket says that a press places a piece.
- **Should a loss quote less room than the bill shows?** On Black Tuesday, thread Ceiling fan 1, Hat stand 1, Lamp 2 and Drum 2, and start. "The rig had room for only 14 of the 65 yards wanted." stands over "17 yards suspended", since the room is estimated with nothing fallen.
- **Should Hint stay under the finger on a phone?** At 390 by 844 it moves by 14 to 32 pixels with each press, so after some presses it's no longer under the spot that was tapped.

### What I tried, and found sound

- **The rules,** on 28,000 generated rigs over all seven days. The first piece to fall was always marked, with lamps too. No rig won with less room than was wanted, and every act ended within 10 seconds of its verdict.
- **Hints** from each day's opening rig to the house's, and Black Tuesday's ten rows under a hint in 17 desktop windows. No row was cut off. At 1366 by 625 and 1280 by 600, the last buttons need the page scrolled.
- **Gestures:** letting go outside the stage, a second mouse button during a drag, double clicks on a notice's button, changing the day or pressing Reset with a row lifted, and the shortcuts after the focused button has gone.
- **Saves:** a rig that threads a piece twice, threads one that isn't there, overlaps, is out of bounds or has the wrong furniture costs only itself. With the storage full, Hint and Undo work, and the page says that it couldn't save.

I tried only Chromium, and used no screen reader and no sound.

## 2027-01-08, a second review, of 59d52b6

I looked where the review above didn't, and found two more bugs, both small. Neither loses work. No code has changed since that review, so its two bugs stand. Each input below begins with nothing saved, and I saw each in Chromium.

### Bugs, worst first

**1. Falling tape drops straight through a lever's pan, and the lever doesn't tip.** Bug 2 above is the opposite case, so try any cure on both.

- **Input.** On Black Monday, move the Lever by 10 presses of Up, to (520, 360). Thread Ceiling fan 3 and then the Clerk, and start.
- **Right answer.** The tape is strung 16 inches over the middle of the pan. When the fan gives way, five seconds in, the tape lands on the pan, so the bell rings and the clerk wakes. README.md says that falling tape tips a lever "once it has landed on the pan", and the poster that it rings "when a loop sags onto its pan".
- **What it did.** The tape fell through the pan to the floor. The lever stayed level, the clerk slept, and the notice told of no bell. With the Lever left where it's found, 25 inches lower, the same fall rings it, and the notice says "The bell rang with 22.7 seconds of lunch to go." Generated rigs did the same on all three days that have a lever.

**2. An arrow key can't take a piece past a long row of others.**

- **Input.** On Black Tuesday, move Ceiling fan 1 by 18 presses of Right, Ceiling fan 2 by 18 of Left, and Drum 2 by 25 of Left. With the Pulley, that makes a row of four under the ceiling. Move Drum 1 by 30 presses of Right, to (390, 140), and press Right again.
- **Right answer.** Drum 1 hops to (840, 140), which is free. README.md says "an arrow key moves a piece, and takes it past any that's in the way".
- **What it did.** Nothing, in five more presses, and it gave no reason. The mouse drags Drum 1 past the same row.

### For the owner to decide

- **Should tapping Undo in one spot be able to give the day away?** At 390 by 844, on Monday, tap the Pulley, Hat stand 2, Hat stand 2 and the Pulley. Tap Undo three times without moving the finger. Each row that comes back pushes the buttons down, so the third tap is on Show me a way. The player's rig is put aside, and isn't lost. This is the movement that the review above saw in Hint.
- **Should the act be in view on a phone that's held sideways?** At 844 by 390, scroll until Start just shows, and tap it. The top two fifths of the stage are off the screen for the whole act, and so is a win's "Uninformed". The stage is taller than that window, so no scrolling shows all of it.
- **Should a finger be able to ask a piece's name?** A hint may say which piece is in the way, such as Lamp 2, but the stage shows names only in tooltips. A long press shows none, and threads or unthreads the piece.
- **Should ten rows fit under the introduction, as they do under a hint?** At 1366 by 650 or 1024 by 768, on Black Tuesday, press Show me a way. Only 6 of the tenth row's 22 pixels show until the list is scrolled.
- **Should the panel allow for larger type?** With the browser's font size at 24 pixels, at 1366 by 650, the panel ends 70 pixels into The Furniture once Black Thursday is lost (the house's rig, with the Lever ten presses up).

### What I tried, and found sound

- **The ribbon,** on 2,100 generated rigs over all seven days, half of them with hooks in line or at the limits of the room. No span stretched in any tick. In the ticks that I sampled, each yard was in the room and at its length. Every act buried his hat.
- **1,050 random gestures** by mouse and by touch: taps, drags of pieces, tape and rows, and the buttons, with Escape, Undo, S, Enter or an arrow pressed in the middle of a drag. The save always matched the page, Undo always led back to the opening rig, and the page logged no error.
- **Going Back** to a page that the browser had kept, after another window had changed the rig and won. It showed the new rig and the star.
- **With storage refused,** a day can be won, and the star and My rig work within the visit.
- **The rest:** a pinch on the stage, a drag with the page's text selected, Ctrl+Shift+Z, forced colors, and all seven records in 14 windows at three font sizes. Black Tuesday's act, with Sound on, took 34 seconds and ended with 68 yards both at full speed and with the processor throttled to a quarter.

I too tried only Chromium. Touch was emulated, and I used no screen reader and heard no sound.
