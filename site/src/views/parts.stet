// Small pieces that several views share.
import ../scene/sprites { Layer }

// One of the canvas's drawings, for use in the page around it.
pub view Sprite(layers: [Layer], frame: Literal = "-20 -36 40 40") {
  <svg class="sprite" viewBox={frame} aria-hidden="true">
    for i, (color, outline) in layers key i { <path fill={color} d={outline}/> }
  </svg>
}

// Stands in for a list that has nothing in it yet.
pub view Blank(layers: [Layer], frame: Literal, title: Str, children: view()) {
  <div class="blank">
    <Sprite layers={layers} frame={frame}/>
    <h2>{title}</h2>
    <p class="muted">children()</p>
  </div>
}

pub fn dollars(amount: Int) -> Text { "${amount.with_commas()}" }
