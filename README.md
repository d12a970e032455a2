# The Great Uninformed Broker

String ticker tape round an office, so that news of the 1929 crash reaches the broker only after he has finished his lunch. There are seven October days, each with a faster ticker and a longer lunch.

It's a web page of HTML and SVG, written in Stet. Stet's pages are experimental, and this one has been tried only in Chromium. It needs Node 22.15 or later to run.

    stet run --watch       # serves it, and prints the address
    stet test --scripts    # runs the tests, and the scripts that drive Chromium
    stet prove             # proves the claims
    stet release           # writes the site to site/dist

## How to play

- **Click** a piece of furniture to thread it next, or **pull the tape** over its hook. Click again to unthread it. **Drag** a piece to move it, or a row of the running order to change its turn. With a keyboard, Tab to a piece and use the arrows and Enter. An arrow takes it past any others that are in the way.
- You thread with the tape that was printed that morning. If that doesn't reach his hand, the ticker won't start.
- **Start the ticker.** The red quotation is printed first. Loops gather along the dotted lines, and a piece that carries more than it bears gives way.
- **Hurry** plays lunch four times as fast, and **Sound** turns on the band. Press either while rigging, or during the act.
- You win if he finishes his coffee first. That takes as many yards suspended as the ticker prints during lunch. "Suspended" counts all the tape between the ticker and his hand, including any that's wound on something or has slumped to the floor.

The foot of the poster says what each piece does. Every day is open from the start. The prices are invented. Where the panel isn't beside the stage, as on a phone, the last price that he has read shows under the stage during an act.

**The lever** rings its bell as tape comes down on its pan from above, whether it sags or falls. Falling tape rings it as it meets the pan. Tape that's strung below the pan, or is hauled up through it, doesn't ring it. A slope that already passes under one rim has to come down on the middle.

**Reset** sets up the day's opening rig, and **Show me a way** sets up the house's, which wins. A rig is your own unless it's exactly one of those two, in every place and turn. Any difference, however small, makes it yours, so the house's rig with one piece nudged counts as your own.

A press of Reset, Show me a way, Hint, My rig or Undo leaves all five where they are on the screen. Where the panel is under the stage, they're above the introduction and the running order.

Whenever Reset, Show me a way or **My rig** replaces your own rig, that rig is put aside and saved. Each day keeps only the latest. My rig brings it back, and is disabled when nothing is put aside or the same rig is on stage. So after a press of any of those three, the rig that you had is one press away, even after a reload. Undo takes back a press whole: both the rig on stage and the one put aside.

A win earns a star and a record only if the act began with your own rig. After a win with the house's, the notice says so. Records that are already saved stay, however they were won.

Rigs and records are kept in the browser, and shared by its tabs. Each day has its own Undo. A tab that has slept through another's change to the day's rig drops its own next change, and shows the newer rig.

Each day's rigs, each day's record and the last day are saved apart, so however two windows are timed, neither undoes the other's record, or its change to another day's rigs. **The limit:** if two change the same day's rigs, or win the same day, at the same instant, either may stand.

Earlier versions of the page saved everything in one piece. That save is still read, and never written. Its records all count, and a day has its rigs until they're next changed.

A saved rig that breaks a rule costs only itself. If it was on stage, its day has the opening rig again, and if it was put aside, nothing is. A record that can't be read costs only itself too, and a last day that can't be read only opens the page on Monday. A save that can't be read at all, such as one that's cut short, loses just what was in it. That's one record, the last day or one day's two rigs, or else all of an earlier version's one piece.

## Hints

**Hint** gives away one piece of the house's rig. It takes the first piece in the house's running order that isn't yet both in the house's place and at the house's turn, moves it there, and threads it at that turn. The other threaded pieces keep their order. The lever comes last, and is only moved. Pieces go by name, so Hat stand 1 goes where the house has Hat stand 1. Hint is disabled while the house's rig is on stage.

The day's introduction then gives way to a sentence, such as "The management has placed Hat stand 1.", which a screen reader announces. The introduction comes back when the rig next changes in any other way, the day changes, the ticker starts or the page is reloaded. A drag hides the sentence, which returns if the drag is abandoned.

A hint is a change like your own. It's saved, other tabs see it, the estimate follows it, it may leave the tape too short, and one Undo takes it back. It puts no rig aside. A hinted rig is your own, and can earn a star, until it's exactly the house's.

**If another piece is in the way,** the hint changes nothing, since no two pieces may overlap and a hint may move only one. It says so, as in "The management cannot place Hat stand 1 while Pulley is in the way." If several are, it names the first in the house's order. Move that piece, and press Hint again. Such a press leaves nothing for Undo to take back.

## The estimate

While you rig, the bill, the running order and the hooks' rings show an estimate of what the rig can hold. It takes the rig as the dotted lines show it: every loop full, every other span taut, the lamps that would sink sunk, and nothing fallen. A rig that's too long is estimated as if there were tape enough.

- A piece's **load** is half of the span on each side.
- A drum **winds** the slack of its two spans. A threaded clerk winds half of eight seconds' printing, wherever the lever is. Each winds ten yards at most.
- The **room** is all the spans, and all that's wound.
- A piece is **overloaded** if its load is more than it bears. On the stage, its hook is set in a solid burst.
- Otherwise it's **doubtful** if it would be overloaded with those same loops full to the floor, but no lamp yet sunk. Its hook is set in a hollow square.

Only what's shown is rounded: loads up to a tenth, windings down to a tenth, and the room down to a yard. No estimate keeps the ticker from starting. Once it starts, the marks go, and the bill and the rings show the real tape, which is what records count.

**Its limits.** It knows nothing of timing, so it never promises a win. The first piece to give way during lunch is always one that was marked. But a marked piece may outlast lunch, and one fall can bring down unmarked pieces.

**Every loss is given a cause,** by the rig that the act began with. The notice gives each of these that applies, in this order:

1. The first mishap: a piece gave way, or the clerk came unwound or slept through it.
2. How much lunch was left when the bell rang, if before the news it woke a threaded clerk who hadn't yet fallen. That isn't a mishap.
3. That the room was less than was wanted. If it wasn't, and there was no mishap, that the tape was too slow to fill it.

## The rules that it keeps

The proofs cover the game's rules, and not the page. That the page gives the rules the right values, and draws and saves their answers, is only tested. So are how the tape sags, what each device does, and the gestures.

| Rule | Proved | Only tested |
|-|-|-|
| The tape is one unbroken ribbon, and every printed inch is somewhere in the room | Each printed inch is counted in exactly one span, coil or heap (tape.stet, contraption.stet). None goes back into the ticker, or comes back from his hand (act.stet). Every hook stays in the room (prop.stet). | On generated rigs, that the drawing is one joined ribbon inside the room, with each yard at its length to within half an inch, and that no span has to stretch. At the end of a win on each day, that the page draws just that ribbon. |
| Prices arrive in order | No tape overtakes other tape (tape.stet). He reads the prices in the order printed, each when it reaches his hand, and none after the red one (broker.stet, act.stet), which is the day's only ruinous price (quotes.stet). | On each day, that every yard on the page shows its own price, and that only the ruinous one is marked red. That prices stay in the middle of their yards, and are upright on any yard that doesn't double back. That Chromium paints the ruinous one red, with its price showing, and no other (test/red.mjs). |
| A bad enough price stops him | He's stopped exactly when the red quotation reaches his hand. A day is won only at the end of lunch, with him not yet stopped and with the yards that the bill asks for, and is never lost with that many. A verdict never changes (act.stet). | That his fork stops. |
| Loops gather weight | Until a win's finale, a piece of any kind gives way once it has been weighed and found overloaded enough times in a row, unless tape is still dropping from another. No other piece does. As it falls, its two spans and its coil become one span, with no tape lost (contraption.stet). | That the pieces are weighed in every tick, and so that an overloaded one ever falls. What each kind bears, that it takes 50 ticks (a tick is a sixtieth of a second), and how a fall is drawn. |
| The bell rings when tape comes down on the pan, and only then | Nothing. | On generated rigs, from the first fall to the end of lunch, that a lever tips in the tick that drawn tape comes down through the middle of its pan, and only as drawn tape comes down on some part of it. Before a fall, that a loop which sags to the middle has tipped it, and that none tips until tape is as low as its pan. |
| The act ends | With any rig, it's over within 10 seconds of the time allowed for lunch, plus 4 for each piece. No tick can hang or panic (act.stet, bulk.stet). | That generated rigs end within 10 seconds of the verdict, that the page goes on playing ticks, and that drawing them doesn't hang or panic. |
| Everything comes down on him anyway | Win or lose, the act isn't over until he has heard, and a set length of paper has followed the news (act.stet). On each day, a heap of that length tops his hat (coils.stet). | On generated rigs, that the final heap, which can be a little longer, tops it too, and that the furniture lands on him after a win. |
| The same rig always runs the same way | Extra ticks change nothing once it's over (act.stet). The compiler checks that a tick uses no clock (act.stet), and that the page uses no random numbers (app.stet). | That a collapsing rig ends in the same picture at two frame rates, and when hurried. That hiding the tab pauses an act, and that rigging in another tab doesn't alter it. |
| Every day can be won with the furniture provided | On each day the house's rig wins, the morning's tape is enough for it, and it can be built by moving and threading the day's furniture. The compiler plays all seven (playbill.stet). A saved rig is used only if it has just that furniture (book.stet). | That those rigs win on the page, and that the ticker won't start on a rig that's too long. |
| Each day has a faster ticker and a longer lunch | All of it (days.stet). | |
| The first piece to give way during lunch was marked | All of it, for any rig with no lamp threaded. With a lamp, it's proved so long as no span gets more room than the estimate allowed for (forewarned.stet). | On generated rigs, that no lamp gives a span more room than that, and that no unmarked piece even wobbles before the first fall. That the page shows the marks. |
| Every loss is given a cause | A lost act has at least one cause, and no other has any (patter.stet). | That they're the right ones, in order, and that the notice shows them. |
| His expression never changes | Nothing, since no claim can say what a view draws. | That his face has no parameters and reads no state. In each second of a win and of a loss, that every feature keeps its outline, class, place and size, and that only hooks are drawn after it. That Chromium styles and paints it the same throughout (test/face.mjs). |

These rules hold for rigging and saving:

| Rule | Proved | Only tested |
|-|-|-|
| A rig is always a possible one | Its pieces are in bounds, their hooks are apart, and none is threaded twice (rig.stet). A saved rig is checked against those rules each time it's read. | |
| Moving and threading do what you ask | A dragged piece goes to the nearest spot that's allowed, unless another piece is in the way there. If any step along an arrow key's line is free, however far off, the piece goes to the first that is. Threading or unthreading one piece leaves the others in order (furniture.stet, rig.stet). | That each arrow key asks for a step of the right size and direction. |
| The estimate is as described above | Just the threaded pieces are estimated. One is marked overloaded exactly when its estimated load is more than it bears. Only drums and clerks wind, and at most ten yards. Each figure is rounded as described (estimate.stet). | The loads, windings and room themselves, and which pieces are doubtful, against a plain model on generated rigs. That the rows, the bill and the notices fit, in eight windows. |
| A replaced rig is one press away | After Reset, Show me a way or My rig, the rig that was on stage is still there, or one of the three brings it back. Only your own rig is ever put aside (day_rigs.stet). | That it outlasts a reload, and what Undo does, partly on generated steps in two tabs. |
| A hint places one piece | There's a hint for any rig but the house's. It's about the first piece that's out of place or out of turn, and changes no other. Either that piece ends in the house's place and at the house's turn, or nothing changes, and the piece that's blamed really is in the way (hint.stet). | The sentence's words, including the names in it, and when it shows. That one Undo takes back one hint, and that no rig is put aside, partly on random steps in two tabs. That the sentence, ten rows and the buttons fit in nine windows, though a phone has to scroll to them. |
| A second tap on the same spot presses the same button | Nothing. | On two days, in eleven windows, with the buttons scrolled to the top and to the foot, that a press of any of the five moves none. |
| Only your own rig earns a star | A win with the house's rig or the opening one leaves the day's record as it was. Any other win leaves a record, and none lowers one (book.stet). | That records outlast a reload, and that a win which earns nothing saves nothing. |
| A tab doesn't write over a rig that it hasn't seen | A change is refused if the day's saved rigs aren't the ones that it was made from (day_rigs.stet). | That the page reads the save again before each change. |
| Work on one day never costs another's star or rigs | Nothing, since it depends on the browser's keys. | On every day, with a win and each button, that saves about different things never write to the same key. That two real windows can win and rig at once (test/windows.mjs). |
| A damaged rig, record or last day costs only itself | The routine that rescues a one-piece save keeps every rig and record that it can read, or the last of them if one day has several (book.stet). | On generated damage, that such a save is rescued at all, and that its lists are split into their entries. That the same holds of what's saved apart, and that the page opens on Monday. |

Generated rigs start from the house's rig, from the office as it's found, and from furniture scattered at random. Tests check when each sound is cued. Nothing checks how it sounds, or any color but the ruinous price's and his face's.

face.mjs and red.mjs play wins and losses on a desktop, on a phone in dark mode, and with every `@media` rule switched on. Only the desktop plays all seven days, and a rule that applies in none of the states that they visit would get past them. To run a script alone, run `stet build --dev`, and then the script.

The compiler notes that `winnable_days` is slow to work out. That's the proof that each day can be won, and it takes about a second.

## The code

All of it is in site/src, but for the scripts in test/.

- **The rules** have no vars or views. `tape` keeps the account, `rig` is what the player builds, `contraption` runs tape through it, and `act` races that against the lunch. `estimate` says what a rig can hold, `ribbon` works out where each yard is, and `grip` is one gesture. `day_rigs` puts a rig aside, `hint` places one piece, and `book` reads what's saved. `days` and `playbill` have the levels, and `bulk` and `forewarned` are only proofs.
- **The state** is in `rigging` and `show`. `saves` and `day_slots` keep it in the browser.
- **The views** start at `app`, and the drawings are in art/.

The tape's motion isn't simulated as a rope's would be. Each span holds a whole number of small units, and is drawn as the catenary of that length.

It uses Stet's look, tabs, tooltips, shortcuts, extra/sortable and extra/undo. It leaves out three parts that might have fitted:

- widgets/dialog and widgets/toasts, for the verdict. A modal would dim the buried broker and block the tickets, and a toast belongs to the window's corner and not to the poster.
- extra/zoomable, for the stage on a phone. Its drags and arrow keys are the ones that move furniture, so a finger is given a longer reach instead.
