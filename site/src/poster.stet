// The parts of the poster that frame the act.
import ./act { Verdict }
import ./art/lettering { Lettering }
import ./days { Day }
import ./patter
import ./playbill { house_rig }
import ./rigging
import ./show
import ./tape { yard }

pub view Masthead() {
  <header class="masthead">
    <p>"Wall Street" <b>"Seven days only"</b> "October 1929"</p>
    <h1><Lettering words="The Great Uninformed Broker"/></h1>
    <p>"He lunches!" <b>"He knows nothing"</b> "See him not hear"</p>
  </header>
}

// The bill gives the estimate until the ticker starts, follows the tape until lunch ends, and then
// stands.
pub view Billing() {
  live suspended = show.act.verdict?.suspended else show.act.machine.tape.suspended()
  live yards = if show.is_rigging { rigging.estimate.room_in_yards() } else { @suspended / yard }
  live words = if show.is_rigging { "Room for {@yards} yards" } else { "{@yards} yards suspended" }
  live warning = if show.is_rigging { patter.warning(rigging.rig, rigging.estimate) } else { none }

  <p class="billing" data-longest-boast={patter.longest_billing}>
    <i class="boast">
      // A screen reader announces each warning, but not each boast.
      <span class="caution" aria-live="polite">{@warning else ""}</span>
      if @warning is none { {patter.billing(@yards)} }
    </i>
    <strong><Lettering words={@words}/></strong>
    <i class="wanted">
      <b>"{rigging.day.printed_at_lunch() / yard} are wanted"</b>
      " by the end of his coffee"
    </i>
  </p>
}

// On a small stage the tape can't be read, and the panel that has his reading is out of sight.
pub view LastPrice() {
  <p class="last-price">
    <i>"He reads"</i>
    " "
    if show.act.broker.prices.last() is some(price) {
      <b class.ruinous={price.is_ruinous()}>{price.label()}</b>
    }
  </p>
}

pub view Notice(verdict: Verdict) {
  <section class="notice" class.won={verdict.is_won}>
    <h2>
      <Lettering words={if verdict.is_won { "Uninformed" } else { "Informed" }}/>
    </h2>
    <p>{patter.report(rigging.day, verdict)}</p>
    if show.act.rig == house_rig(rigging.day) { <p>"The management's rig earns no star."</p> }
    if not verdict.is_won {
      for cause in patter.causes(show.act) { <p>{cause}</p> }
      <button class="primary" on.click={leave_for(rigging.day)}>"Rig it again"</button>
    } else if rigging.day.next() is some(tomorrow) {
      <button class="primary" on.click={leave_for(tomorrow)}>"On to {tomorrow.title}"</button>
    } else {
      <p>"This concludes the engagement, and the nineteen-twenties."</p>
    }
  </section>
}

// The notice goes, so the focus moves on to the button that's wanted next.
fn leave_for(day: Day) {
  show.stop()
  show.open(day)
  Window.focus("start")
}
