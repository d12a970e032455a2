// The picture of the office, in which the furniture is moved and threaded.
import ./aim { target_at }
import ./art/diner { Diner, Face }
import ./art/guides { Badge, Hook, LoopsToCome, Pull, Shortfall }
import ./art/office { Backdrop, Ticker }
import ./art/paper { Paper }
import ./art/props { Figure }
import ./furniture { room_height, room_width }
import ./geometry { Point, point }
import ./patter { talent }
import ./prop { Prop }
import ./rigging
import ./show

live machine = show.act.machine

// Only the pointer that began a gesture can go on with it.
var pointer = 0
var is_over_something = false

pub view Stage() {
  <div class="stage" class.rigging={show.is_rigging} class.can-grab={@is_over_something}>
    <Backdrop day={rigging.day}/>
    <svg
      class="scene"
      viewBox="0 0 {room_width} {room_height}"
      role="group"
      aria-label="The office"
      on.pointerdown={press(event)}
      on.pointermove={follow(event)}
      on.pointerup={if event.id == @pointer { rigging.release() }}
      on.pointercancel={if event.id == @pointer { rigging.let_go() }}
    >
      <Ticker tick={@machine.tick}/>
      <Furniture/>
      <Diner day={rigging.day} eaten={show.act.eaten()}/>
      if show.is_rigging {
        <LoopsToCome rig={rigging.rig}/>
        if rigging.is_too_long { <Shortfall rig={rigging.rig}/> }
      }
      <Paper act={show.act}/>
      <Face/>
      if rigging.gesture is some(grip) { <Pull grip={grip}/> }
      for index, prop in @machine.props key index {
        if prop.fell_at is none and @machine.collapse == 0 { <Handle index={index} prop={prop}/> }
      }
    </svg>
  </div>
}

view Furniture() {
  for index, prop in @machine.props key index {
    <g transform="translate({prop.hook.x} {prop.hook.y})" aria-hidden="true">
      <Figure prop={prop} tick={@machine.tick} tumble={tumble(index, @machine.collapse)}/>
    </g>
  }
}

// Each prop ends up more or less head down, at an angle of its own.
fn tumble(index: Int, collapse: Int) -> F64 {
  time = min(F64(collapse) / 110.0, 1.0)
  F64(125 + index * 47 % 60) * time * time
}

// This is what the keyboard and a screen reader know of a piece.
view Handle(index: Int, prop: Prop) {
  live turn = show.act.rig.route.find(index)
  live name = show.act.rig.name_of(index)
  live is_idle = show.is_rigging and rigging.gesture is none
  live burden = if show.is_rigging { rigging.estimate.burden_of(index) } else { none }
  live mark = @burden?.mark
  live heading = if @mark is some(mark) { "{@name} is {mark.name}" } else { @name }

  <g
    class="handle"
    transform="translate({prop.hook.x} {prop.hook.y})"
    role="button"
    tabindex="0"
    aria-label={@name}
    aria-description={@mark?.name}
    data-tip={if @is_idle { some("{@heading}. {talent(prop.kind)}") } else { none }}
    aria-pressed={@turn is not none}
    aria-disabled={not show.is_rigging}
    on.keydown={steer(index, event)}
  >
    if @mark is some(mark) { <Badge mark={mark}/> }
    <circle class="focus-ring" r="30"/>
    if prop.kind != :lever {
      <Hook kind={prop.kind} load={@burden?.load else @machine.load_on(index)} turn={@turn}/>
    }
  </g>
}

fn steer(index: Int, event: KeyEvent) {
  if not show.is_rigging or event.ctrl or event.alt or event.meta { return }
  match event.key {
    "ArrowLeft" => rigging.nudge(index, -10, 0)
    "ArrowRight" => rigging.nudge(index, 10, 0)
    "ArrowUp" => rigging.nudge(index, 0, -10)
    "ArrowDown" => rigging.nudge(index, 0, 10)
    "Enter" | " " => if not event.repeat { rigging.toggle(index) }
    else => return
  }

  event.prevent_default()
}

// An event gives pixels on the screen, and the picture may be drawn at any size.
fn spot_of(event: PointerEvent) -> Point { point(event.x, event.y) * (room_width / event.width) }

fn reach_of(event: PointerEvent) -> F64 {
  (if event.touch { 16.0 } else { 8.0 }) * room_width / event.width
}

fn press(event: PointerEvent) {
  is_second_finger = rigging.gesture is not none and event.id != @pointer
  if not show.is_rigging or event.button != 0 or is_second_finger { return }
  @pointer = event.id
  rigging.press(spot_of(event), reach_of(event))
}

fn follow(event: PointerEvent) {
  if event.id == @pointer { rigging.drag_to(spot_of(event)) }
  @is_over_something = target_at(rigging.rig, spot_of(event), reach_of(event)) is not none
}
