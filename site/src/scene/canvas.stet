// The canvas that shows the island, and the loop that redraws it.
import browser
import page
import ../hand
import ../lens
import ../rules/game { Game }
import ../rules/island { Spot }
import ../session
import ../storm_watch
import ../timeline
import ./brush { Brush }
import ./cast
import ./figure
import ./gale
import ./land
import ./layout { Point, height, width }
import ./marks
import ./pageant
import ./rafts
import ./sea
import ./works

pub view IslandCanvas() {
  // Where the island was in the window when the button went down.
  var pressed_box: page.Rect? = none

  fn press(event: PointerEvent) {
    @pressed_box = page.rect("#island")
    hand.pointer_down(point_under(event), is_finger: event.touch)
  }

  // If the island has shifted under the pointer, the squares in between weren't dragged over.
  fn follow(event: PointerEvent) {
    if page.rect("#island") != @pressed_box { hand.end_press() }
    hand.pointer_over(point_under(event))
  }

  // The keys that would scroll move the cursor instead, so the page has to scroll after it.
  fn hear_key(event: KeyEvent) {
    if not hand.hear_key(event.key, is_repeat: event.repeat) { return }
    event.prevent_default()
    Window.scroll_into_view("surroundings")
  }

  <div class="picture">
    <canvas
      id="island"
      tabindex="0"
      role="application"
      aria-label="The island. The arrow keys choose a square, and Enter uses the tool there."
      on.mount={await animate(element)}
      on.pointerdown={if event.button == 0 { press(event) }}
      on.pointermove={if not event.touch { follow(event) }}
      on.pointerup={hand.pointer_up(point_under(event), is_finger: event.touch)}
      on.pointerleave={if not event.touch { hand.leave_island() }}
      on.pointercancel={hand.end_press()}
      on.blur={hand.end_press()}
      on.keydown={hear_key(event)}
    ></canvas>
    <Rulers/>
    if hand.cursor is some(spot) { <Surroundings spot={spot}/> }
  </div>
}

// The columns' letters and the rows' numbers. They aren't on the canvas, so that the numbers can
// stay in view as the island scrolls on a phone.
view Rulers() {
  (near, far) = (layout.corner(0, 0), layout.corner(island.columns, island.rows))

  <div
    id="columns"
    aria-hidden="true"
    style.left="{near.x / width * 100.0}%"
    style.width="{(far.x - near.x) / width * 100.0}%"
  >
    for column in 0..island.columns { <span>"{island.letter(column)}"</span> }
  </div>
  <div
    id="rows"
    aria-hidden="true"
    style.top="{near.y / height * 100.0}%"
    style.height="{(far.y - near.y) / height * 100.0}%"
  >
    for row in 1..=island.rows { <span>{row}</span> }
  </div>
}

// An unseen box over a square and its eight neighbors, to scroll to.
view Surroundings(spot: Spot) {
  top_left = layout.corner(spot.column - 1, spot.row - 1)

  <div
    id="surroundings"
    style.left="{top_left.x / width * 100.0}%"
    style.top="{top_left.y / height * 100.0}%"
    style.width="{3.0 * layout.square_width / width * 100.0}%"
    style.height="{3.0 * layout.square_depth / height * 100.0}%"
  ></div>
}

fn point_under(event: PointerEvent) -> Point {
  scale = width / event.width
  Point { x: event.x * scale, y: event.y * scale }
}

fn animate(canvas: HTMLCanvasElement) {
  brush = Brush { pen: canvas.get_context("2d") else return }
  backdrop = try_backdrop() else return
  is_still = session.prefers_stillness()
  var fitted = 0
  loop {
    now = await Window.next_frame()
    time = if is_still { 0.0 } else { now / 1000.0 }
    pixels = sharp_width(canvas)
    if pixels != fitted {
      fitted = pixels
      resize(brush, pixels)
      resize(backdrop, pixels)
      land.paint(backdrop)
    }

    sea.paint(brush, time)
    brush.pen.draw_image(backdrop.pen.canvas, 0, 0, width, height)
    if session.is_summer {
      paint_summer(brush, session.game, session.latest, time)
    } else {
      paint_spring(brush, session.game, time)
    }
  }
}

fn paint_spring(brush: Brush, game: Game, time: F64) {
  rafts.paint(brush, game.colony, time)
  if storm_watch.warning is some(coming) {
    marks.paint_path(brush, coming.wind, storm_watch.exposed)
  }

  marks.paint_tints(brush, lens.readings)
  marks.paint_lee(brush, hand.lee)
  if hand.chosen is some(thing) { marks.paint_chosen(brush, thing.spot) }
  works.paint_flat(brush, game.grounds)
  if hand.cursor is some(spot) and hand.chosen?.spot != spot {
    marks.paint_cursor(brush, spot, hand.held, hand.is_refused)
  }

  figure.paint_all(brush, cast.scenery(game, time) + cast.spring(game, time))
  marks.paint_figures(brush, lens.readings)
  marks.paint_badges(brush, lens.vacancies, lens.unhappy_homes, storm_watch.threat.victims)
}

fn paint_summer(brush: Brush, game: Game, after: Game, time: F64) {
  progress = session.progress
  summer = after.summers.last() else return
  rafts.paint(brush, game.colony, time, taken_off: progress > timeline.landing + 0.1)
  if summer.storm is some(damage) { gale.paint_ground(brush, damage, after.grounds, progress) }
  works.paint_flat(brush, after.grounds)
  players = pageant.figures(game, after, progress, time)
  figure.paint_all(brush, cast.scenery(after, time) + players)
  if summer.storm is some(damage) {
    gale.paint_weather(brush, damage.wind, after.grounds, progress)
  }

  pageant.paint_night(brush, progress)
}

fn try_backdrop() -> Brush? {
  Brush { pen: try document.create_element("canvas").get_context("2d") }
}

// One pixel of the canvas for each of the screen's, up to a size that's still quick to draw.
fn sharp_width(canvas: HTMLCanvasElement) -> Int {
  (F64(canvas.client_width) * window.device_pixel_ratio).to_int_clamped(320, 2400)
}

fn resize(brush: Brush, pixels: Int) {
  scale = F64(pixels) / width
  brush.pen.canvas.width = pixels
  brush.pen.canvas.height = (height * scale).to_int_clamped()
  brush.pen.scale(scale, scale)
}
