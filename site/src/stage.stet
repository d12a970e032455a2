// The picture of the office.
import ./art/diner { Diner, Face }
import ./art/office { Backdrop, Ticker }
import ./art/paper { Paper }
import ./art/props { Figure }
import ./furniture { room_height, room_width }
import ./show

pub view Stage() {
  live machine = show.act.machine

  <div class="stage">
    <Backdrop day={show.day}/>
    <svg
      class="scene"
      viewBox="0 0 {room_width} {room_height}"
      role="group"
      aria-label="The office"
    >
      <Ticker tick={@machine.tick}/>
      <Diner day={show.day} eaten={show.act.eaten()}/>
      for index, prop in @machine.props key index {
        <g transform="translate({prop.hook.x} {prop.hook.y})">
          <Figure prop={prop} tick={@machine.tick} tumble={tumble(index, @machine.collapse)}/>
        </g>
      }
      <Paper act={show.act}/>
      <Face/>
    </svg>
  </div>
}

// Each prop ends up more or less head down, at an angle of its own.
fn tumble(index: Int, collapse: Int) -> F64 {
  degrees = F64(150 + index * 23 % 40) * (if index % 2 == 0 { -1.0 } else { 1.0 })
  degrees * min(F64(collapse) / 95.0, 1.0)
}
