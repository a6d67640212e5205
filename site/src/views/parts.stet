// Small pieces that several views share.
import ../scene/sprites { Layer }

// One of the canvas's drawings, for use in the page around it.
pub view Sprite(layers: [Layer], frame: Literal = "-20 -36 40 40") {
  <svg class="sprite" viewBox={frame} aria-hidden="true">
    for i, (color, outline) in layers key i { <path fill={color} d={outline}/> }
  </svg>
}

pub fn dollars(amount: Int) -> Text { "${amount.with_commas()}" }
