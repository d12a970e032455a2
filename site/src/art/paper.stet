// The tape, with its prices printed on it.
import ../act { Act }
import ../geometry { Point, path_length, to_units }
import ../quotes { quote_at }
import ../ribbon { strips }
import ../tape { yard }

const half_yard = to_units(yard / 2)

pub view Paper(act: Act) {
  live day = act.day()
  live yards = strips(act)

  <g class="tape" aria-hidden="true">
    for strip in @yards {
      if strip.number != @day.morning {
        <Yard number={strip.number} path={strip.path} words={quote_at(@day, strip.number).label()}/>
      }
    }

    // The red yard is kept on top, so that it can always be followed.
    if @yards.get(@day.morning) is some(red) {
      <g class="fatal">
        <Yard number={red.number} path={red.path} words={quote_at(@day, red.number).label()}/>
      </g>
    }
  </g>
}

view Yard(number: Int, path: List<Point>, words: Text) {
  // Words follow their path, so a yard that runs leftward is drawn backward to keep them upright.
  live is_turned = runs_leftward(path)
  live outline = path_data(if @is_turned { path.reversed() } else { path })

  // This is measured from the leading end, since the rest may still be in the ticker.
  live middle = if @is_turned { half_yard } else { (path_length(path) - half_yard).round() }

  <path class="edge" d={@outline}/>
  <path class="strip" id="yard-{number}" d={@outline}/>
  <text dy="4"><textPath href="#yard-{number}" startOffset={@middle}>{words}</textPath></text>
}

fn runs_leftward(path: [Point]) -> Bool { path[0].x > path[path.size - 1].x }

pub fn path_data(path: [Point]) -> Text {
  "M" + path.map(spot => "{spot.x.round_to(1)} {spot.y.round_to(1)}").join("L")
}
