// Marks on the picture that help with the rigging.
import ../contraption { Contraption }
import ../furniture { hand }
import ../grip { Grip }
import ../rig { Rig }
import ../spans { planned_loops }
import ../tape { yard }
import ./paper { path_data }

// Dotted lines show where the loops will hang.
pub view LoopsToCome(rig: Rig) {
  for at, curve in planned_loops(rig) key at { <path class="to-come" d={path_data(curve.path())}/> }
}

// The way that the tape would go if there were enough of it.
pub view Shortfall(rig: Rig) {
  <path class="shortfall" d={path_data(rig.hooks())}/>
  <text class="noise" x={hand.x - 40.0} y={hand.y + 60.0}>"No tape!"</text>
}

pub view Pull(grip: Grip) {
  :span(turn) = grip.held else return
  hooks = grip.rig.hooks()

  <path class="pull" d={path_data([hooks[turn], grip.at, hooks[turn + 1]])}/>
}

// A hook shows its turn in the route, inside a ring that fills as the weight on it nears its limit.
pub view Hook(machine: Contraption, index: Int, turn: Int?) {
  live percent = machine.load_on(index) * 100 / max(machine.props[index].kind.bears * yard, 1)

  if turn is some(number) {
    <circle class="gauge-track" r="17"/>
    <circle
      class="gauge"
      class.strained={@percent >= 100}
      r="13.5"
      pathLength="100"
      stroke-dasharray="{@percent} 100"
      transform="rotate(-90)"
    />
    <text class="turn" y="5">{number + 1}</text>
  } else {
    <circle class="free-hook" r="12"/>
  }
}
