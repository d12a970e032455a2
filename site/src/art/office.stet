// The room itself, and the ticker.
import ../days { Day }
import ../furniture { room_height, room_width, seat_x, spout }

// This is a picture of its own, so that it isn't painted again in each frame.
pub view Backdrop(day: Day) {
  <svg class="backdrop" viewBox="0 0 {room_width} {room_height}" aria-hidden="true">
    <rect class="wall" width="1200" height="660"/>
    for ray in 0..18 {
      <path
        class="ray"
        d="M0 0L1300 -113V113Z"
        transform="translate({seat_x} 350) rotate({ray * 20})"
      />
    }
    for bay in 0..3 { <Bay number={bay}/> }
    <rect class="wainscot" y="462" width="1200" height="100"/>
    for panel in 0..12 {
      <rect class="panel" x={panel * 100 + 12} y="484" width="76" height="56"/>
    }
    <path class="rail" d="M0 464H1200M0 558H1200"/>
    <rect class="boards" y="562" width="1200" height="98"/>
    for board in -12..=12 {
      <path class="seam" d="M{600 + board * 52} 562L{600 + board * 68} 660"/>
    }
    <ellipse class="limelight" cx="1050" cy="610" rx="170" ry="34"/>
    <circle class="halo" cx={seat_x} cy="350" r="112"/>
    <rect class="cornice" width="1200" height="22"/>
    <path class="dentils" d="M0 26H1200"/>
    <Calendar day={day}/>
  </svg>
}

// A tall window on Wall Street.
view Bay(number: Int) {
  <g transform="translate({250 + number * 220} 110)">
    <path class="sky" d="M0 330V70A70 70 0 0 1 140 70V330Z"/>
    <path class="towers" d={skyline(number)}/>
    <path
      class="sash"
      d="M0 330V70A70 70 0 0 1 140 70V330ZM70 0V330M0 80H140M0 205H140M-10 332H150"
    />
  </g>
}

table skyline(bay: Int) -> Str {
  0    => "M0 330V220H22V170H30V140H52V170H60V250H84V190H112V236H140V330Z"
  1    => "M0 330V250H30V225H72V150H80V112H88L98 52L108 112H116V150H124V240H140V330Z"
  else => "M0 330V186H14V150L34 120L54 150V230H80V262H96V176H104V160H128V176H140V330Z"
}

view Calendar(day: Day) {
  <g class="calendar" transform="translate(84 236) rotate(-3)">
    <path class="sash" d="M-18 -30L0 -46L18 -30" stroke-width="2"/>
    <rect x="-30" y="-32" width="60" height="70"/>
    <text y="-14" font-size="11">"OCT. 1929"</text>
    <text y="25" font-size="38">{day.date}</text>
  </g>
}

pub view Ticker(tick: Int) {
  <g class="inked" transform="translate({spout.x - 48.0} {spout.y})">
    <path class="wood" d="M-16 44L-10 150L-24 178H24L10 150L16 44ZM-42 178H42V194H-42Z"/>
    <path class="glass" d="M-42 22V-40A42 42 0 0 1 42 -40V22Z"/>
    <path class="brass" d="M-26 22V-10H26V22ZM20 -9H50V9H20Z"/>
    <g transform="translate(-2 -36) rotate({tick * 6})">
      <circle class="paper" r="24"/>
      <path class="line" d="M-24 0H24M0 -24V24"/>
      <circle class="brass" r="7"/>
    </g>
    <circle class="iron" cx="8" cy={4 + tick / 3 % 2 * 4} r="7"/>
    <path class="glint" d="M-33 -42A33 33 0 0 1 -12 -71"/>
    <path class="iron" d="M-48 22H48L54 44H-54Z"/>
  </g>
}
