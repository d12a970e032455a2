# Reviews

## 2027-01-08, of 9947b39

I found two bugs, and neither is in Hint. Each input below begins with nothing saved.

### Bugs, worst first

**1. A star can be lost for good while another window is being rigged.** It's rare, and depends on timing.

- **Input.** Open the page in two windows. In the second, choose Black Tuesday, press Show me a way, and Tab to the Lever. In the first, on Monday, thread the Pulley and Hat stand 2, press Hurry, and start. Go to the second, and hold Left or Right (30 presses a second) until Monday's lunch has ended.
- **Right answer.** Monday's ticket shows ★ 12 yd, and still does after a reload. README.md says that a win with your own rig earns a star, and that tabs share their records. The second window changed only another day's rig.
- **What it did.** The notice read Uninformed, but the ticket had no star, and the save had no record. Nothing gave a warning. Where I logged the saves, the first window had saved the record, and it was gone after a reload. That happened in 1 of 54 runs at full speed, and in 5 of 45 with the second window's processor throttled to a quarter, some of them on a busy machine. These were two windows of a real Chromium, driven by the DevTools protocol.

**2. After a fall, a lever rings though no tape has touched it.**

- **Input.** On Black Tuesday, move the Lever by 42 presses of Right and then 23 of Up, to (870, 200). Thread the Pulley, Hat stand 1, Hat stand 2 and Drum 2, and start.
- **Right answer.** The lever stays level, and the clerk sleeps. README.md says "Falling tape tips a lever only once it has landed on the pan", and the poster that it rings "when a loop sags onto its pan". Here the tape is strung below the pan, and drops away from it.
- **What it did.** About three seconds in, once the hat stands had fallen, the lever tipped, "Ding!" showed, and the clerk woke. No tape had come within 17 inches of the middle of the pan, which reaches 6 to each side.
- **It also alters the act and its notice.** On Black Monday, move the Lever by 31 presses of Right and then 14 of Up, to (830, 320). Thread the Clerk, Lamp 2, Ceiling fan 2, Lamp 1 and Ceiling fan 1, and start. The tape has stayed 15 inches or more from the middle of the pan when the threaded clerk is woken. The notice says "The bell rang with 18.2 seconds of lunch to go."

### For the owner to decide

These look deliberate, but could hurt or puzzle a player. I saw each on the page.

- **Should a rig that only Hint has touched displace the one put aside?** On Monday, thread the Pulley and Hat stand 2. Press Reset, Hint and Show me a way, and reload. My rig now gives the opening rig with one hint, and the player's winning rig is gone. That follows the ticket, but a player who's stuck is likely to press just those buttons.
- **Should damage outside the rigs cost everything?** With a save that's cut short by three characters, or has one record as `"12"`, or an unknown last day, every star and rig is gone, with no warning. The next change writes over the damaged save.
- **Should a hint that's blocked do more?** On Monday, move Hat stand 1 by 20 presses of Right, and Hat stand 2 by 38 of Left. Hint then only says which piece is in the way. That's true, and README.md tells of it, but the ticket says that a press places a piece.
- **Should a loss quote less room than the bill shows?** On Black Tuesday, thread Ceiling fan 1, Hat stand 1, Lamp 2 and Drum 2, and start. "The rig had room for only 14 of the 65 yards wanted." stands over "17 yards suspended", since the room is estimated with nothing fallen.
- **Should Hint stay under the finger on a phone?** At 390 by 844 it moves by 14 to 32 pixels with each press, so after some presses it's no longer under the spot that was tapped.

### What I tried, and found sound

- **The rules,** on 28,000 generated rigs over all seven days. The first piece to fall was always marked, with lamps too. No rig won with less room than was wanted, and every act ended within 10 seconds of its verdict.
- **Hints** from each day's opening rig to the house's, and Black Tuesday's ten rows under a hint in 17 desktop windows. No row was cut off. At 1366 by 625 and 1280 by 600, the last buttons need the page scrolled.
- **Gestures:** letting go outside the stage, a second mouse button during a drag, double clicks on a notice's button, changing the day or pressing Reset with a row lifted, and the shortcuts after the focused button has gone.
- **Saves:** a rig that threads a piece twice, threads one that isn't there, overlaps, is out of bounds or has the wrong furniture costs only itself. With the storage full, Hint and Undo work, and the page says that it couldn't save.

I tried only Chromium, and used no screen reader and no sound.
