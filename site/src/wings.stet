// The panel beside the stage. It has the rigger's tools, and then follows the lunch.
import extra/sortable { Sortable }
import ./band
import ./days { ticks_a_second }
import ./estimate { Burden }
import ./lunch { Course, course_at }
import ./patter
import ./rigging
import ./show
import ./tape { yard }

pub view Wings() {
  live day = rigging.day

  <aside class="wings">
    <header>
      <h2>{@day.title}</h2>
      <p class="terms">"{@day.speed} inches a second · {@day.lunch}-second lunch"</p>
    </header>
    <button
      id="start"
      class="primary"
      disabled={show.is_rigging and rigging.is_too_long}
      on.click={show.start_or_stop()}
    >
      if show.is_rigging { "Start the ticker" } else { "Back to the rigging" }
    </button>
    if show.is_rigging {
      <Introduction/>
      <TapeLeft/>
      <RunningOrder/>
    } else {
      <BillOfFare/>
      <Reading/>
    }
    <Tools/>
  </aside>
}

view Introduction() {
  <p class="introduction">
    // A screen reader announces each hint, but not the introduction's return.
    <span aria-live="polite" aria-atomic="true">
      if rigging.shown_hint is some(hint) { {patter.announcement(hint)} }
    </span>
    if rigging.shown_hint is none { {patter.introduction(rigging.day)} }
  </p>
}

view TapeLeft() {
  live spare = rigging.day.news() - rigging.rig.length()

  // This rounds down, so a rig that's short at all is short by at least a tenth.
  live tenths = (@spare * 10).floor_div(yard).abs()
  live used = min(rigging.rig.length() * 100 / rigging.day.news(), 100)

  <p class="tape-left" class.short={@spare < 0}>
    <span class="fill" style.width="{@used}%"></span>
    "{patter.in_tenths(@tenths)} yards of tape "
    if @spare < 0 { "too few" } else { "left to thread" }
  </p>
}

// A piece that the tape goes round.
data Stop { index: Int, turn: Int, name: Text, bears: Int, burden: Burden }

view RunningOrder() {
  live rig = rigging.rig
  live stops = List.filled_by(@rig.route.size, turn => {
    index = @rig.route[turn]
    burden = rigging.estimate.burdens[turn]
    Stop { index, turn, name: @rig.name_of(index), bears: @rig.pieces[index].kind.bears, burden }
  })

  <section class="order">
    <h3>"Running order"</h3>
    <Sortable
      items={@stops}
      id={stop => stop.index}
      name={stop => stop.name}
      label="Running order"
      on.move={rigging.thread(value.id, value.to.index)}
    >
      view row(stop) {
        <span class="stop">
          <b>{stop.turn + 1}</b>
          <span>{stop.name}</span>
          <Figures burden={stop.burden} bears={stop.bears}/>
        </span>
      }
    </Sortable>
    if @stops.size < 4 {
      <p class="how">
        <b>"Click"</b> " furniture to thread it next, or " <b>"pull the tape"</b> " over its hook. "
        <b>"Drag"</b> " furniture to move it."
      </p>
    }
  </section>
}

view Figures(burden: Burden, bears: Int) {
  <small>
    <i>"{patter.in_tenths(burden.load_in_tenths())} of {bears} yd"</i>
    if burden.mark is some(mark) { " " <strong class={mark.name}>{mark.name}</strong> }
    if burden.wound_in_tenths() is some(tenths) { " " <i>"winds {patter.in_tenths(tenths)}"</i> }
  </small>
}

view Tools() {
  <div class="tools">
    if show.is_rigging {
      <div class="choices">
        <button on.click={rigging.bring_on(:opening)}>"Reset"</button>
        <button on.click={rigging.bring_on(:house)}>"Show me a way"</button>
        <button disabled={not rigging.can_hint} on.click={rigging.give_hint()}>"Hint"</button>
      </div>
      <button disabled={not rigging.can_bring_back} on.click={rigging.bring_on(:own)}>
        "My rig"
      </button>
      <button disabled={not rigging.can_undo} on.click={rigging.undo()}>"Undo"</button>
    }
    <button aria-pressed={show.is_hurried} on.click={show.toggle_hurry()}>"Hurry"</button>
    <button aria-pressed={band.is_playing} on.click={band.toggle()}>"Sound"</button>
  </div>
}

view BillOfFare() {
  live eaten = show.act.eaten()
  live seconds_left = (rigging.day.lunch_ticks() - @eaten).ceil_div(ticks_a_second)

  <section>
    <h3>"Bill of fare" <small>"{@seconds_left} s to go"</small></h3>
    <ol class="fare">
      for course in Course.all {
        <li aria-current={course == course_at(rigging.day, @eaten)}>
          <span
            class="fill"
            style.width="{(course.progress(rigging.day, @eaten) * 100.0).round()}%"
          ></span>
          {course.title}
        </li>
      }
    </ol>
  </section>
}

view Reading() {
  live prices = show.act.broker.prices
  live good_left = max(rigging.day.morning - @prices.size, 0)

  <section>
    <h3>"He reads" <small>"{@good_left.with_noun("good price", "good prices")} to come"</small></h3>
    <ol class="reading">
      for at in max(@prices.size - 4, 0)..@prices.size {
        <li class.ruinous={@prices[at].is_ruinous()}>{@prices[at].label()}</li>
      }
    </ol>
  </section>
}
