// The furniture. Each piece is drawn with its hook at the origin.
import ../furniture { Kind, floor }
import ../prop { Prop, patience }

// `tumble` is how far it has turned, in degrees, on its way to the broker.
pub view Figure(prop: Prop, tick: Int, tumble: F64) {
  <g class="inked" transform={pose(prop, tick, tumble)}>
    if prop.fell_at is none and tumble == 0.0 { <Mounting prop={prop}/> }
    <Likeness prop={prop} tick={tick}/>
  </g>
}

view Mounting(prop: Prop) {
  if hangs(prop.kind) {
    <path class="cord" d="M0 -20V{24.0 - prop.hook.y}"/>
  } else if prop.kind == :lever {
    <path class="iron" d="M53 10H59V{floor - prop.hook.y - 8.0}l16 8h-38l16 -8Z"/>
  }
}

fn hangs(kind: Kind) -> Bool { kind is :pulley | :fan | :drum | :lamp }

fn pose(prop: Prop, tick: Int, tumble: F64) -> Text {
  wobble = F64(tick).sin() * F64(min(prop.strain, patience)) / 20.0
  fell_at = prop.fell_at else return "rotate({wobble + tumble})"
  time = min(F64(tick - fell_at) / 30.0, 1.0)
  fallen = time * time
  height = floor - prop.hook.y
  if hangs(prop.kind) {
    return "translate(0 {height * fallen}) rotate({fallen * 24.0})"
  }

  // What stands on the floor topples toward the middle of the room.
  "rotate({fallen * 84.0 * (540.0 - prop.hook.x - 0.5).sign()} 0 {height})"
}

pub view Likeness(prop: Prop, tick: Int) {
  match prop.kind {
    :hat_stand => <HatStand/>
    :pulley => <Pulley tick={tick}/>
    :fan => <Fan tick={prop.fell_at else tick}/>
    :drum => <Drum/>
    :clerk => <Clerk prop={prop} tick={prop.fell_at else tick}/>
    :lever => <Lever prop={prop} tick={tick}/>
    :lamp => <Lamp is_lit={prop.has_started() and prop.fell_at is none}/>
  }
}

view HatStand() {
  frame = "M0 0V262M0 46Q-34 50 -34 18M0 46Q34 50 34 18M0 244Q-8 282 -36 288M0 244Q8 282 36 288"

  <path class="bentwood-edge" d={frame}/>
  <path class="bentwood" d={frame}/>
  <path class="brass" d="M-8 60H8V70H-8ZM-8 232H8V242H-8Z"/>
  <g transform="translate(38 22) rotate(24)">
    <path class="coat" d="M-15 0Q-16 -23 0 -23T15 0H23Q0 10 -23 0Z"/>
  </g>
}

view Pulley(tick: Int) {
  <path class="iron" d="M-7 -34H7L10 0H-10Z"/>
  <circle class="brass" r="25"/>
  <path class="line" d="M-25 0H25M-12 -22L12 22M12 -22L-12 22" transform="rotate({tick * 4})"/>
  <circle class="line fine" r="19"/>
  <circle class="iron" r="6"/>
}

view Fan(tick: Int) {
  for blade in 0..2 {
    reach = (F64(tick) * 0.22 + F64(blade) * 1.57 + 0.3).cos()
    <path
      class="wood"
      d="M0 -40L64 -49Q80 -40 64 -32L-64 -48Q-80 -40 -64 -31Z"
      transform="scale({reach} 1)"
    />
  }
  <path class="brass" d="M-8 -62H8L22 -50V-30L8 -18V-8H-8V-18L-22 -30V-50Z"/>
  <path class="line" d="M-11 -46V-34M0 -46V-34M11 -46V-34"/>
}

view Drum() {
  <circle class="cogs" r="56"/>
  <circle class="wood" r="54"/>
  <circle class="leather" r="44"/>
  <path class="cord" d="M-43 0H43M-22 -37L22 37M22 -37L-22 37"/>
}

view Lamp(is_lit: Bool) {
  if is_lit { <path class="lamplight" d="M-36 -20L-84 110H84L36 -20Z"/> }
  <circle class="paper" cy="-20" r="12"/>
  <path class="baize" d="M-42 -20Q-38 -52 0 -54Q38 -52 42 -20Z"/>
  <path class="brass" d="M-8 -64H8V-53H-8Z"/>
  <path class="glint" d="M-29 -29Q-25 -42 -12 -45"/>
}

view Lever(prop: Prop, tick: Int) {
  live since = tick - (prop.started_at else tick)

  <g transform="rotate({-3 * min(@since, 8)} 56 10)">
    <path class="wood" d="M-4 6H104V14H-4Z"/>
    <path class="brass" d="M-26 -2H26Q0 22 -26 -2Z"/>
    <path class="brass" d="M82 6Q88 2 88 -8T98 -20Q108 -18 108 -8T114 6Z"/>
  </g>
  <circle class="brass" cx="56" cy="10" r="5"/>
  if 0 < @since < 70 { <text class="noise" x="96" y="-52">"Ding!"</text> }
}

view Clerk(prop: Prop, tick: Int) {
  live state = prop.wakefulness(tick)
  live facing = if @state == :spinning { (F64(tick) * 0.25).cos() } else { 1.0 }

  <path class="iron" d="M-4 150H4V180L34 192V199L0 190L-34 199V192L-4 180Z"/>
  <g transform="scale({@facing.sign() * (0.55 + 0.45 * @facing.abs())} 1)">
    <path class="wood" d="M-38 76H-28L-24 142H30V153H-34Z"/>
    <path class="sleeve" d="M-6 132H34L38 172H46"/>
    <path class="shirt" d="M-22 130V74Q-22 58 0 58Q24 58 24 80V130Z"/>
    <path class="leather" d="M-22 130V70L-10 60L6 96L18 64L24 76V130Z"/>
    <path class="shirt" d="M-14 76L-38 38L-10 2L0 9L-24 39L-4 64Z"/>
    <circle class="skin" cx="5" cy="42" r="19"/>
    <path class="baize" d="M-13 32Q4 20 20 28L38 39L14 37Z"/>
    match @state {
      :asleep => <path class="line fine" d="M1 43q3 4 7 0M13 43q3 4 7 0M9 53h4"/>
      :spinning => <path class="pupils" d="M5 44v0.1M16 44v0.1M11 53v1"/>
      :dizzy => <path
        class="line fine"
        d="M2 41l6 6m0 -6l-6 6M13 41l6 6m0 -6l-6 6M5 54q3 -3 6 0t6 0"
      />
    }
  </g>
  if @state == :asleep { <text class="noise" x="52" y="20">"z z"</text> }
}
