// The row of tools under the island.
import icons { Icon }
import widgets/shortcuts
import ../hand { Tool }
import ../lens
import ../rules/game { carrying_price, chick_price, chicks_a_year }
import ../rules/survey { Lens }
import ../scene/sprites
import ../session
import ./parts { Sprite, dollars }

pub const commands =
  Tool.all.map(tool => shortcuts.Command { id: tool, label: tool.label, keys: "{Int(tool) + 1}" })

table purpose(tool: Tool) -> Str {
  :look      => "Point at a square to see it as a puffin does. Click a pair to open their family tree."
  :burrow    => "Holds one pair, or one relocated chick. Boulders make it safer. Drag to dig several."
  :chick     => "Reared by hand in an empty burrow. It may come home five years after it fledges."
  :decoy     => "Draws birds in from the sea, and is company for burrows within two squares."
  :boardwalk => "Runs from the jetty. Visitors give more for a close look, but disturb the birds."
  :scarecrow => "Guards two squares around it from gulls, but unsettles its next-door neighbors."
  :take_away => "Anything that you bought this spring is refunded in full."
  :wall      => "Shelters three squares downwind, but its neighbors lose 2 safety. With a finger, tap twice."
  :carry     => "Click something that you've built, and then the empty square where you want it."
}

fn price_tag(tool: Tool) -> Text {
  match tool.job {
    :play(:build(kind)) => dollars(kind.price)
    :play(:relocate_chick) =>
      "{dollars(chick_price)} · {chicks_a_year - session.game.fostered.size} left"
    :choose_thing => dollars(carrying_price)
    else => "Free"
  }
}

pub view Toolbar() {
  <div class="tools" role="group" aria-label="Tools">
    for tool in Tool.all {
      <button
        class="plain tool"
        aria-label={tool.label}
        aria-pressed={hand.tool == tool}
        on.click={hand.pick_up(tool)}
      >
        <Picture tool={tool}/>
        <span><b>{tool.label}</b><small>{price_tag(tool)}</small></span>
      </button>
    }
  </div>
  <div class="under">
    <p id="hint" class="muted" aria-live="polite">
      if hand.chosen is some(thing) {
        <b id="chosen">"{thing.kind.label} at {thing.spot.name()} chosen."</b>
        " Click its new square, or the same one to let go."
      } else {
        {purpose(hand.tool)}
      }
    </p>
    <div class="segmented" role="group" aria-label="Map">
      for choice in Lens.all {
        <button class="small" aria-pressed={lens.chosen == choice} on.click={lens.choose(choice)}>
          {choice.label}
        </button>
      }
    </div>
  </div>
}

view Picture(tool: Tool) {
  match tool {
    :look => <Icon name={icons.binoculars}/>
    :burrow => <Sprite drawing={sprites.burrow}/>
    :chick => <Sprite drawing={sprites.puffling}/>
    :decoy => <Sprite drawing={sprites.decoy}/>
    :boardwalk => <Sprite drawing={sprites.planks}/>
    :scarecrow => <Sprite drawing={sprites.scarecrow}/>
    :take_away => <Icon name={icons.eraser}/>
    :wall => <Sprite drawing={sprites.wall}/>
    :carry => <Icon name={icons.move}/>
  }
}
