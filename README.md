# The Great Uninformed Broker

This is a puzzle game about delaying bad news. You string ticker tape round an office, so that word of the 1929 crash reaches the broker only after he has finished his lunch. There are seven October days, each with a faster ticker and a longer lunch. All are open from the start, and the prices are invented.

## Running it

It's a web page of HTML and SVG, written in Stet, and it needs Node 22.15 or later.

    stet run --watch       # serves it, and prints the address
    stet test --scripts    # runs the tests, and the scripts that drive Chromium
    stet prove             # proves the claims
    stet release           # writes the site to site/dist

## Winning Monday

1. Open the page for the first time. Monday's ticker prints 27 inches a second for a 16-second lunch, so the red bill under the stage says "12 are wanted". That many yards have to be kept from his hand. Only the left hat stand is threaded, and the bill reads "Hat stand 1 is overloaded" and "Room for 8 yards".
2. Click the pulley, which hangs from the ceiling. It takes weight off the hat stand, so the warning goes, and the bill reads "Room for 9 yards".
3. Click the right hat stand. A second dotted loop appears, and the bill reads "Room for 13 yards". The running order shows that each piece can bear its load:

       1  Hat stand 1    3.0 of 4 yd
       2  Pulley         4.0 of 7 yd
       3  Hat stand 2    3.7 of 4 yd

4. Press **Start the ticker**, and watch the red quotation work its way round the loops.
5. He finishes his coffee, and everything comes down on him. The notice reads "Uninformed", the bill reads "12 yards suspended", and Monday's ticket has "★ 12 yd". Press **On to Tuesday**.

`stet test site/src/walkthrough.tests` plays these steps, and checks what they quote.

## The rules

### Rigging

A *rig* is where the furniture stands, and the order in which the tape goes round it. The foot of the poster says what each piece does.

- **Click** a piece to thread it next, or **pull the tape** over its hook. Click it again to unthread it, which leaves the others in order. Drag a row of the running order to change its turn.
- **Drag** a piece to move it. It goes to the nearest spot that's allowed, unless another piece is in the way there, since no two may overlap.
- With a keyboard, Tab to a piece, and use Enter and the arrows. An arrow takes it to the first free step along its line, however far off.
- You thread with the tape that was printed that morning. If that doesn't reach his hand, the ticker won't start.

### The act

The ticker prints the red quotation first. Loops gather along the dotted lines, and a piece that carries more than it bears for 50 ticks in a row gives way. A tick is a sixtieth of a second.

You win if he finishes his coffee before the red quotation reaches his hand. That takes as many yards *suspended* as the ticker prints during lunch. All the tape between the ticker and his hand counts, even if it's wound on something or has slumped to the floor.

**The lever** rings its bell as tape sags or falls onto its pan from above, and falling tape rings it just as it meets the pan. Tape that's strung below the pan, or is hauled up through it, doesn't ring it. A slope that already passes under one rim has to come down on the middle.

**Hurry** plays lunch four times as fast, and **Sound** turns on the band. You can press either while rigging or during the act. Where the panel is under the stage, as on a phone, the last price that he has read shows there during an act.

### The estimate

While you rig, the bill, the running order and the hooks' rings show an estimate of what the rig can hold. It takes the rig as the dotted lines show it, with every loop full, every other span taut, the lamps that would sink sunk, and nothing fallen. A rig that's too long is estimated as if there were tape enough.

- A piece's **load** is half of the span on each side.
- A drum **winds** the slack of its two spans. A threaded clerk winds half of eight seconds' printing, wherever the lever is. Each winds ten yards at most.
- The **room** is all the spans, and all that's wound.
- A piece is **overloaded** if its load is more than it bears, and its hook is then marked with a solid burst.
- Otherwise it's **doubtful** if it would be overloaded with those same loops full to the floor, but no lamp yet sunk. Its hook is marked with a hollow square.

Only what's shown is rounded: loads up to a tenth, windings down to a tenth, and the room down to a yard. No estimate keeps the ticker from starting. Once it starts, the marks go, and the bill and the rings show the real tape, which is what records count.

The estimate knows nothing of timing, so it never promises a win. The first piece to give way during lunch is always one that was marked. But a marked piece may outlast lunch, and one fall can bring down unmarked pieces.

### Why you lost

The notice gives every loss a cause, going by the rig that the act began with. It gives each of these that applies, in this order:

1. It tells of the first mishap, which is that a piece gave way, or that the clerk came unwound or slept through it.
2. It says how much lunch was left when the bell rang, if before the news that woke a threaded clerk who hadn't yet fallen. That isn't a mishap.
3. It says if the room was less than was wanted. If it wasn't, and there was no mishap, it says that the tape was too slow to fill it.

### Your own rig, and stars

**Reset** sets up the day's opening rig, and **Show me a way** sets up the house's, which wins. A rig is *your own* unless it's exactly one of those two, in every place and turn, so the house's rig with one piece nudged is yours.

A win earns a star and a record only if the act began with your own rig, and no win lowers a record. After a win with the house's rig, the notice says that it earns no star. Records that are already saved stay, however they were won.

Whenever Reset, Show me a way or **My rig** replaces your own rig, that rig is put aside and saved. Each day keeps only the latest. My rig brings it back, and is disabled when nothing is put aside or the same rig is on stage. So after any of those three, the rig that you had is one press away, even after a reload.

Each day has its own **Undo**, which takes back a press whole, restoring both the rig on stage and the one put aside.

Pressing Reset, Show me a way, Hint, My rig or Undo leaves all five where they are on the screen. Where the panel is under the stage, they're above the introduction and the running order.

### Hints

**Hint** finds the first piece in the house's running order that isn't yet both in the house's place and at the house's turn. It moves it there and threads it at that turn, and the other threaded pieces keep their order. The lever comes last, and is only moved. Pieces go by name, so Hat stand 1 goes where the house has Hat stand 1. Hint is disabled while the house's rig is on stage.

A hint is a change like your own. It's saved, other tabs see it, the estimate follows it, it may leave the tape too short, and one Undo takes it back. It puts no rig aside, and a hinted rig is your own until it's exactly the house's.

The day's introduction gives way to a sentence, such as "The management has placed Hat stand 1.", which a screen reader announces. The introduction comes back when the rig next changes in any other way, the day changes, the ticker starts or the page is reloaded. A drag hides the sentence, which returns if the drag is abandoned.

If another piece is in the way, the hint changes nothing, and leaves nothing to undo. It names that piece, or the first in the house's order if there are several, as in "The management cannot place Hat stand 1 while Pulley is in the way." Move that piece, and press Hint again.

### Saving

Rigs, records and the last day that you chose are kept in the browser, and shared by its tabs. A tab that has slept through another's change to the day's rig drops its own next change, and shows the newer rig.

Each day's rigs, each day's record and the last day are saved apart. So however two windows are timed, neither undoes the other's record, or its change to another day's rigs. But if two change the same day's rigs, or win the same day, at the same instant, either may stand.

Earlier versions of the page saved everything in one piece. That old save is still read, and never written. Its records all count, and a day has its rigs until they're next changed.

A saved rig, record or last day that's damaged costs only itself. The opening rig then goes on stage, or nothing is put aside, or the day has no star, or the page opens on Monday. A rig counts as damaged if it breaks a rule, or hasn't just the day's furniture. A save that can't be read at all, such as one that's cut short, loses just what was in it. That's one record, the last day, one day's two rigs or the whole old save.

## Known limits

- Stet's pages are experimental, and this one has been tried only in Chromium.
- On a phone that's held sideways, the stage is taller than the window, so part of the act is always off the screen.
- With large type, such as 24 pixels, the panel can run into the foot of the poster in a short window. In a window about 300 pixels wide, the line about the tape that's left can then wrap, and move the buttons.
- In a short window, such as 1366 by 650, the tenth row of Black Tuesday's running order is cut off under the introduction until the list is scrolled.
- The stage shows a piece's name only in a tooltip, which a finger can't call up, though a hint may use that name.
- On a phone, Tab reaches the running order before the five buttons, though the buttons are drawn above it.

## What is proved, and what is only tested

A proof holds for every input, and a test only for those that it tries. The proofs cover the game's rules, and not the page. That the page gives the rules the right values, and draws and saves their answers, is only tested. So are how the tape sags, what each device does, and the gestures. Generated rigs start from the house's rig, the opening one, or furniture scattered at random.

### The tape and the broker

- **The tape is one unbroken ribbon.** It's proved that each printed inch is in exactly one span, coil or heap, that none goes back into the ticker or comes back from his hand, and that every hook stays in the room (tape.stet, contraption.stet, act.stet, prop.stet). It's only tested that no span has to stretch, and that the drawing is one joined ribbon inside the room, with each yard true to half an inch.
- **Prices arrive in order.** It's proved that no tape overtakes other tape, and that he reads each price as it reaches his hand, in the order printed, and none after the red one, which is the day's only ruinous price (tape.stet, broker.stet, act.stet, quotes.stet). Tests check that each yard shows its own price, in its middle, and upright unless the yard doubles back. test/red.mjs checks that Chromium paints just the ruinous yard red, with its price showing.
- **A bad enough price stops him.** It's proved that he's stopped exactly when the red quotation reaches his hand, and that a verdict never changes. A day is won only at the end of lunch, with him not yet stopped and with the yards that the bill asks for, and is never lost with that many (act.stet). That his fork stops is only tested.
- **Everything comes down on him anyway.** It's proved that no act is over until he has heard and a set length of paper has followed the news, and that a heap of that length tops his hat (act.stet, coils.stet). Tests check that the final heap, which can be a little longer, tops it too, and that the furniture lands on him after a win.
- **His expression never changes.** This is only tested, since no claim can say what a view draws. Tests check that his face has no inputs and that only hooks are drawn after it, and test/face.mjs that Chromium paints it the same throughout.

### The act

- **Loops gather weight.** It's proved that until a win's finale, a piece gives way once it has been found overloaded enough times in a row, unless tape is still dropping from another, and that no other piece does. Its two spans and its coil then become one span, with no tape lost (contraption.stet). It's only tested that pieces are weighed in every tick, and so that an overloaded one ever falls. So are what each kind bears, the 50 ticks, and how a fall is drawn.
- **The lever's rule** is only tested. On generated rigs, until the end of lunch, tape that comes down on the middle of a pan has to tip it. No lever may tip until drawn tape is as low as its pan, or after a fall, until that comes down on some part of it.
- **Every act ends.** It's proved that no tick can hang or panic, and that an act is over within 10 seconds of the time allowed for lunch, plus 4 for each piece (act.stet, bulk.stet). It's only tested that acts end within 10 seconds of the verdict, and that the page goes on playing and drawing them.
- **The same rig always runs the same way.** The compiler checks that a tick uses no clock and that the page uses no random numbers, and it's proved that extra ticks change nothing once an act is over (act.stet, app.stet). It's only tested that frame rate, Hurry and rigging in another tab don't alter an act, and that hiding the tab pauses it.
- **Every day can be won with the furniture provided.** It's proved that the house's rig wins, that the morning's tape is enough for it, and that it can be built by moving and threading the day's furniture (playbill.stet). It's also proved that each day is faster and longer than the last (days.stet). That a rig that's too long won't start is only tested.
- **A loss** is proved to have at least one cause, and no other act to have any (patter.stet). That they're the right ones, in order, is only tested.

### Rigging and saving

- **A rig is always a possible one.** It's proved that its pieces are in bounds, that their hooks are apart and that none is threaded twice, and a saved rig is checked for this each time it's read. The rules above for dragging, arrow keys and keeping the order are proved too (rig.stet, furniture.stet). That each arrow asks for the right step is only tested.
- **The estimate** is proved to cover just the threaded pieces, to mark one overloaded exactly when its estimated load is too much, to wind only on drums and clerks and at most ten yards, and to round as described (estimate.stet). The loads, windings and room themselves, and which pieces are doubtful, are tested against a plain model.
- **The estimate's promise** about the first piece to give way is proved for any rig with no lamp threaded. With a lamp, it's proved so long as no span gets more room than the estimate allowed for (forewarned.stet). Tests on generated rigs check that none does, and that no unmarked piece even wobbles before the first fall.
- **A replaced rig** is proved to be one press away, and to be put aside only if it's your own (day_rigs.stet). That it outlasts a reload, and what Undo does, are only tested.
- **A hint places one piece.** It's proved that any rig but the house's gets a hint, about the first piece that's astray and no other. Either that piece ends in its place and turn, or nothing changes and the piece that's blamed really is in the way (hint.stet). The other rules for hints, and the names in the sentence, are only tested.
- **The rules for earning a star** and for never lowering a record are proved (stars.stet). That a win which earns nothing saves nothing is only tested.
- **Tabs don't undo each other's work.** It's proved that a change is refused if the day's saved rigs aren't the ones that it was made from (day_rigs.stet). It's only tested that the page reads the save again before each change, and that saves about different things never share a key. test/windows.mjs has two real windows win and rig at once.
- **Damage costs only itself.** It's proved that a saved rig is used only if it has just the day's furniture. So is that the rescue of an old save keeps every rig and record that it can read, or the last of them if a day has several (saved_rigs.stet, old_save.stet). It's only tested that such a save is rescued at all and split into its entries, that today's saves fare as well, and that a damaged last day opens the page on Monday.

### The look and the sound

These are only tested. The rows, the bill, the notices and a hint over ten rows are checked to fit in nine windows, though a phone has to scroll to some of them. The five buttons are checked to keep still on two days, in eleven windows, scrolled to the top and to the foot. Tests check when each sound is cued, but nothing checks how it sounds, or any color but the ruinous price's and his face's.

face.mjs and red.mjs play wins and losses on a desktop, on a phone in dark mode, and with every `@media` rule switched on. Only the desktop plays all seven days, and a style that applies in none of the states that they visit would get past them.

## The code

The program is in site/src, and its style sheets are in site. Test files are named for what they test, and share the helpers in audience.tests and staging.tests. To run one of the scripts in test/ alone, run `stet build --dev` first.

- **The rules** have no vars or views. `tape` keeps the account, `rig` is what the player builds, `contraption` runs tape through it, `lever` says when the bell rings, and `act` races all that against the lunch. `estimate` says what a rig can hold, `ribbon` works out where each yard is, and `grip` is one gesture. `day_rigs` puts a rig aside, `hint` places one piece, and `stars` awards records. `days` and `playbill` have the levels, and `bulk` and `forewarned` are only proofs.
- **The state** is in `rigging` and `show`.
- **Saving** starts at `saves`, which has all the keys. `day_slots` keeps a value for each day, `saved_rigs` reads a day's rigs back, and `old_save` reads what earlier versions wrote.
- **The views** start at `app`, and the drawings are in art/.

The tape's motion isn't simulated as a rope's would be. Each span holds a whole number of small units, and is drawn as the catenary of that length.

The compiler notes that `winnable_days` is slow to work out. That's where it plays all seven days to prove that they can be won, and it takes about a second.

The page uses Stet's look, tabs, tooltips, shortcuts, extra/sortable and extra/undo. It leaves out three parts that might have fitted:

- The verdict uses neither widgets/dialog nor widgets/toasts. A modal would dim the buried broker and block the tickets, and a toast belongs to the window's corner and not to the poster.
- The stage doesn't use extra/zoomable on a phone. Its drags and arrow keys are the ones that move furniture, so a finger is given a longer reach instead.
