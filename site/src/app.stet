import ./show
import ./stage { Stage }

view Page() {
  <main>
    <Stage/>
    <button on.click={if show.is_rigging { show.start() } else { show.stop() }}>
      if show.is_rigging { "Start the ticker" } else { "Back to the rigging" }
    </button>
  </main>
}
