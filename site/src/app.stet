import widgets/tabs
import ./rigging
import ./show
import ./stage { Stage }
import ./tickets { Tickets }

view Page() {
  <main on.keydown.escape={rigging.let_go()}>
    <Tickets/>
    <tabs.Panel id="days"><Stage/></tabs.Panel>
    <button disabled={not rigging.can_undo or not show.is_rigging} on.click={rigging.undo()}>
      "Undo"
    </button>
    <button
      disabled={rigging.is_too_long}
      on.click={if show.is_rigging { show.start() } else { show.stop() }}
    >
      if show.is_rigging { "Start the ticker" } else { "Back to the rigging" }
    </button>
  </main>
}
