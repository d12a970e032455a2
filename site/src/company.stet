// The foot of the poster, which introduces the furniture and gives the rules.
import widgets/shortcuts
import ./art/lettering { Lettering }
import ./art/props { Likeness }
import ./furniture { Kind, Piece }
import ./keys
import ./patter { talent }
import ./prop { Prop }

table stage_name(kind: Kind) -> Str {
  :hat_stand => "The Obstinate Hat Stand"
  :pulley    => "The Herculean Pulley"
  :fan       => "The Whirling Fan"
  :drum      => "The Insatiable Drum"
  :clerk     => "The Human Bobbin"
  :lever     => "The Sensitive Lever"
  :lamp      => "The Descending Lamp"
}

// The part of each drawing that its portrait shows.
table portrait(kind: Kind) -> Str {
  :hat_stand => "-70 -30 150 150"
  :clerk     => "-110 -12 220 220"
  :lever     => "-40 -84 168 168"
  :fan       => "-85 -122 170 170"
  :lamp      => "-60 -98 120 120"
  :pulley    => "-48 -52 96 96"
  :drum      => "-76 -76 152 152"
}

pub view Company() {
  <section class="company">
    <h2><Lettering words="The Furniture"/></h2>
    <ul>
      for kind in Kind.all { <Artiste kind={kind}/> }
    </ul>
    <div class="small-print">
      <p>
        <b>"Of weight. "</b>
        "A loop grows along its dotted line until it touches the floor. Each piece carries half of "
        "the tape on either side of it, and the ring on its hook fills as it nears what it can bear."
      </p>
      <p>
        <b>"Of the estimate. "</b>
        "It takes every loop as full, and promises no win. A burst marks a piece that's overloaded, "
        "and a square one that's doubtful: it may give way before a lamp has sunk."
      </p>
      <p>
        <b>"Of the keyboard. "</b>
        "Tab to a piece, move it with the arrows, and press Enter to thread or unthread it."
      </p>
      <shortcuts.Sheet commands={keys.commands}/>
    </div>
  </section>
}

view Artiste(kind: Kind) {
  <li>
    <svg class="inked" viewBox={portrait(kind)} aria-hidden="true">
      <Likeness prop={Prop(Piece { kind, x: 0, y: 0 })} tick={0}/>
    </svg>
    <h3>{stage_name(kind)}</h3>
    <p>{talent(kind)}</p>
    <i>
      if kind == :lever { "Is not threaded" } else { "Bears {kind.bears} yards" }
    </i>
  </li>
}
