# The Great Uninformed Broker

String ticker tape round an office, so that news of the 1929 crash reaches the broker only after he has finished his lunch. There are seven October days, each with a faster ticker and a longer lunch.

It's a web page of HTML and SVG, written in Stet. Stet's pages are experimental, and this one has been tried only in Chromium. It needs Node 22.15 or later to run.

    stet run --watch    # serves it, and prints the address
    stet test           # runs the tests
    stet prove          # proves the claims
    stet release        # writes the site to site/dist

## How to play

- **Click** a piece of furniture to thread it next, or **pull the tape** over its hook. Click again to unthread it. **Drag** a piece to move it, or a row of the running order to change its turn. With a keyboard, Tab to a piece and use the arrows and Enter.
- You thread with the tape that was printed that morning. If that doesn't reach his hand, the ticker won't start.
- **Start the ticker.** The red quotation is printed first. Loops gather along the dotted lines, and a piece that carries more than it bears gives way.
- You win if he finishes his coffee first. That takes as many yards suspended as the ticker prints during lunch. "Suspended" counts all the tape between the ticker and his hand, including any that's wound on something or has slumped to the floor.

The foot of the poster says what each piece does. Every day is open from the start. **Show me a way** sets up a rig that wins, and its win counts like any other. Rigs and records are kept in the browser. The prices are invented.

## The rules that it keeps

| Rule | Proved | Only tested |
|-|-|-|
| The tape is one unbroken ribbon, and every printed inch is somewhere in the room | In the tape's account, each printed inch is in exactly one span, coil or heap (tape.stet). None is unprinted, or comes back from his hand (act.stet). | That the drawing is one joined ribbon inside the room, with each yard at its length to within half an inch, and that no span has to stretch. These are tried on generated rigs. |
| Prices arrive in order | No tape overtakes other tape (tape.stet). He reads the prices in the order printed, skips none, and reads none after the red one (broker.stet), which is the day's only ruinous price (quotes.stet). | That the page shows those prices. |
| A bad enough price stops him | He's stopped exactly when the red quotation reaches his hand. A day is won only at the end of lunch, with him not yet stopped and with the yards that the bill asks for, and is never lost with that many. A verdict never changes (act.stet). | That his fork stops, that the act ends, and that the paper piles over his hat either way. |
| The same rig always runs the same way | The compiler checks that a tick uses no clock and no random numbers (act.stet). | That a collapsing rig ends in the same picture at two frame rates, and when hurried. |
| Every day can be won with the furniture provided | | A winning rig for each of the seven days is played, by the rules and on the page. |
| Each day has a faster ticker and a longer lunch | All of it (days.stet). | |
| His expression never changes | | His face is a view with no inputs. A test compares it each second of a win and of a loss. |

It's also proved that a rig keeps its pieces in bounds and their hooks apart, and threads none twice (rig.stet), and that a win never lowers a record (book.stet). How the tape sags, what each device does, and the gestures are only tested. Tests check when each sound is cued, but not how it sounds.

## The code

All of it is in site/src.

- **The rules** have no vars or views. `tape` keeps the account, `rig` is what the player builds, `contraption` runs tape through it, and `act` races that against the lunch. `ribbon` works out where each yard is, and `grip` is one gesture. `days` and `playbill` have the levels.
- **The state** is in `rigging` and `show`.
- **The views** start at `app`, and the drawings are in art/.

The tape's motion isn't simulated as a rope's would be. Each span holds a whole number of small units, and is drawn as the catenary of that length.

It uses Stet's look, tabs, tooltips, shortcuts, extra/sortable and extra/undo. It leaves out three parts that might have fitted:

- widgets/dialog and widgets/toasts, for the verdict. A modal would dim the buried broker and block the tickets, and a toast belongs to the window's corner and not to the poster.
- extra/zoomable, for the stage on a phone. Its drags and arrow keys are the ones that move furniture, so a finger is given a longer reach instead.
