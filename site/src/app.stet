// A game in which ticker tape is strung round an office, to keep the news of the 1929 crash from a
// broker until he has finished his lunch.
import widgets/tabs
import ./poster { Billing, Masthead, Notice }
import ./rigging
import ./show
import ./stage { Stage }
import ./tickets { Tickets }

view Page() {
  <main class="poster light" on.keydown.escape={rigging.let_go()}>
    <Masthead/>
    <Tickets/>
    <tabs.Panel id="days" class="house">
      <div class="ring">
        <Stage/>
        <div role="status">
          if show.is_over and show.act.verdict is some(verdict) { <Notice verdict={verdict}/> }
        </div>
        <Billing/>
      </div>
      <aside class="wings">
        <button disabled={not rigging.can_undo or not show.is_rigging} on.click={rigging.undo()}>
          "Undo"
        </button>
        <button
          disabled={rigging.is_too_long}
          on.click={if show.is_rigging { show.start() } else { show.stop() }}
        >
          if show.is_rigging { "Start the ticker" } else { "Back to the rigging" }
        </button>
      </aside>
    </tabs.Panel>
  </main>
}
