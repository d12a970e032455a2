// The picture of the office.
import ./art/diner { Diner, Face }
import ./art/office { Backdrop, Ticker }
import ./art/paper { Paper }
import ./art/props { Figure }
import ./furniture { room_height, room_width }
import ./show

pub view Stage() {
  live machine = show.act.machine

  <div class="stage">
    <Backdrop day={show.day}/>
    <svg
      class="scene"
      viewBox="0 0 {room_width} {room_height}"
      role="group"
      aria-label="The office"
    >
      <Ticker tick={@machine.tick}/>
      <Diner day={show.day} eaten={show.act.eaten()}/>
      for index, prop in @machine.props key index {
        <g transform="translate({prop.hook.x} {prop.hook.y})">
          <Figure prop={prop} tick={@machine.tick}/>
        </g>
      }
      <Paper act={show.act}/>
      <Face/>
    </svg>
  </div>
}
