// Marks on the picture that help with the rigging.
import ../estimate { Mark }
import ../furniture { Kind, hand }
import ../grip { Grip }
import ../rig { Rig }
import ../spans { planned_loops }
import ../tape { yard }
import ./paper { path_data }

// Dotted lines show where the loops will hang.
pub view LoopsToCome(rig: Rig) {
  for at, curve in planned_loops(rig) key at { <path class="to-come" d={path_data(curve.path())}/> }
}

// The way that the tape would go if there were enough of it.
pub view Shortfall(rig: Rig) {
  <path class="shortfall" d={path_data(rig.hooks())}/>
  <text class="noise" x={hand.x - 40.0} y={hand.y + 60.0}>"No tape!"</text>
}

pub view Pull(grip: Grip) {
  :span(turn) = grip.held else return
  hooks = grip.rig.hooks()

  <path class="pull" d={path_data([hooks[turn], grip.at, hooks[turn + 1]])}/>
}

// A hook shows its turn in the route, inside a ring that fills as the weight on it nears its limit.
pub view Hook(kind: Kind, load: Int, turn: Int?) {
  live percent = load * 100 / max(kind.bears * yard, 1)

  if turn is some(number) {
    <circle class="gauge-track" r="17"/>
    <circle
      class="gauge"
      class.strained={@percent >= 100}
      r="13.5"
      pathLength="100"
      stroke-dasharray="{@percent} 100"
      transform="rotate(-90)"
    />
    <text class="turn" y="5">{number + 1}</text>
  } else {
    <circle class="free-hook" r="12"/>
  }
}

// Each keeps within its hook's elbow room, so that it can't cover another hook or mark.
table outline(mark: Mark) -> Str {
  :overloaded => "M0 -28L7 -18L24 -24L18 -7L28 0L18 7L24 24L7 18L0 28L-7 18L-24 24L-18 7L-28 0L-18 -7L-24 -24L-7 -18Z"
  :doubtful   => "M-25 -25H25V25H-25Z"
}

pub view Badge(mark: Mark) {
  <g class="mark {mark.name}">
    <path class="mark-edge" d={outline(mark)}/>
    <path class="mark-ink" d={outline(mark)}/>
  </g>
}
