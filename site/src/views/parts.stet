// Small pieces that several views share.
import ../scene/sprites { Drawing }

// One of the canvas's drawings, for use in the page around it.
pub view Sprite(drawing: Drawing) {
  <svg class="sprite" viewBox={drawing.frame} aria-hidden="true">
    for i, (color, outline) in drawing.layers key i { <path fill={color} d={outline}/> }
  </svg>
}

// Stands in for a list that has nothing in it yet.
pub view Blank(drawing: Drawing, title: Str, children: view()) {
  <div class="blank">
    <Sprite drawing={drawing}/>
    <h2>{title}</h2>
    <p class="muted">children()</p>
  </div>
}

pub fn dollars(amount: Int) -> Text { "${amount.with_commas()}" }
