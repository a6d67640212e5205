// One bird's life, with its ancestors above it and its descendants below.
import extra/tree_view
import ../rules/colony { Band, Bird, Colony }
import ../rules/family { Descendant }
import ../rules/names { band_text, name_of }
import ../scene/fan
import ../scene/sprites
import ../screen
import ./parts { Sprite }

pub view Family(colony: Colony, bird: Bird) {
  live descendants = family.descendants(colony, bird.band)

  band = bird.band

  <section id="family" class="sheet" tabindex="-1">
    <h2>"{name_of(band)} " <small class="muted">{band_text(band)}</small></h2>
    <p id="life">{life_story(colony, bird)}</p>
    <div class="pedigree">
      <Ancestry colony={colony} band={band} generations={2}/> if not @descendants.is_empty() {
        <Fan colony={colony} band={band} descendants={@descendants}/>
      }
    </div>
    <h3>{@descendants.size.with_noun("descendant", "descendants")}</h3>
    if not @descendants.is_empty() {
      <tree_view.Tree
        key={band}
        class="descendants"
        items={branches(colony, @descendants, band)}
        label="Descendants"
        selects_branches={true}
        on.select={if value.to_int() is some(chosen) { screen.look_up(Band(chosen)) }}
      />
    }
  </section>
}

fn life_story(colony: Colony, bird: Bird) -> Text {
  (sex, burrow) = (bird.sex.name, bird.birthplace.name())
  start = if bird.parents is none {
    "relocated to burrow {burrow}"
  } else {
    "hatched in burrow {burrow}"
  }

  homecoming = if bird.returned is some(year) { " Came home in {year}." } else { "" }
  "A {sex}, {start} in {bird.fledged}.{homecoming} {latest_news(colony, bird)}"
}

fn latest_news(colony: Colony, bird: Bird) -> Text {
  match bird.status {
    :at_sea if bird.due() < colony.year => "Overdue since {bird.due()}."
    :at_sea => "At sea until {bird.due()} at the earliest."
    :loafing => "Waiting on the rocks for a mate and a burrow."
    :nesting(spot) =>
      "Nests at {spot.name()} with {family.mate_of(colony, bird).map(name_of) else ""}."
    :gone(_) if bird.returned is none => "Never seen again."
    :gone(year) => "Last seen in {year - 1}."
  }
}

view Ancestry(colony: Colony, band: Band, generations: Int) {
  bird = colony.bird(band) else return

  <div class="ancestry">
    if generations > 0 and bird.parents is some(pair) {
      <div class="parents">
        <Ancestry colony={colony} band={pair.female} generations={generations - 1}/>
        <Ancestry colony={colony} band={pair.male} generations={generations - 1}/>
      </div>
    }
    <button
      class="plain portrait"
      class.gone={bird.status is :gone(_)}
      aria-label="See {name_of(band)}"
      on.click={screen.look_up(band)}
    >
      if bird.returned is none {
        <Sprite drawing={sprites.puffling}/>
      } else {
        <Sprite drawing={sprites.puffin}/>
      }
      <b>{name_of(band)}</b>
      <small>"{if bird.sex == :female { "♀" } else { "♂" }} {bird.fledged}"</small>
    </button>
  </div>
}

// The list below has the same birds, for those who can't see or point at the picture.
view Fan(colony: Colony, band: Band, descendants: [Descendant]) {
  live twigs = fan.twigs(band, descendants)

  <svg class="fan" viewBox="-215 -2 430 164" aria-hidden="true">
    for twig in @twigs {
      <path d="M{twig.from.x} {twig.from.y}Q{twig.bend.x} {twig.bend.y} {twig.to.x} {twig.to.y}"/>
    }
    for twig in @twigs {
      bird = colony.bird(twig.band) else continue
      <circle
        role="presentation"
        class.ashore={bird.is_ashore()}
        class.at-sea={bird.status == :at_sea}
        cx={twig.to.x}
        cy={twig.to.y}
        r={if descendants.size > 40 { 4 } else { 6 }}
        data-tip="{name_of(bird.band)}, {bird.fledged}"
        on.click={screen.look_up(twig.band)}
      />
    }
  </svg>
  <p class="key" aria-hidden="true">
    <span class="ashore">"Home"</span>
    <span class="at-sea">"At sea"</span>
    <span>"Gone"</span>
  </p>
}

fn branches(colony: Colony, descendants: [Descendant], parent: Band) -> List<tree_view.Item> {
  chicks = descendants.filter(one => one.parent == parent).filter_map(one => colony.bird(one.band))
  chicks.map(chick => tree_view.Item {
    id: "{chick.band}",
    label: name_of(chick.band),
    detail: "{chick.fledged} · {family.whereabouts(chick)}",
    children: branches(colony, descendants, chick.band),
    starts_open: true,
  })
}
