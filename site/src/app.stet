import widgets/shortcuts
import widgets/toasts
import ./hand
import ./scene/canvas { IslandCanvas }
import ./scene/sprites
import ./session
import ./views/caption { Caption }
import ./views/desk { Desk }
import ./views/inspector { Inspector }
import ./views/parts { Sprite, dollars }
import ./views/toolbar { Toolbar }

view Page() {
  var listener = shortcuts.Listener()

  <div
    class="page"
    on.keydown.escape={session.end_show()}
    on.keydown={if @listener.press(event, toolbar.commands) is some(tool) { hand.pick_up(tool) }}
  >
    <header>
      <h1><Sprite layers={sprites.puffin}/>"Bring Back the Puffins"</h1>
      <dl class="tally">
        <div><dt>"Year"</dt><dd id="year">{session.game.year()}</dd></div>
        <div><dt>"Pairs"</dt><dd id="pairs">{session.game.colony.nests.size}</dd></div>
        <div>
          <dt>"At sea"</dt>
          <dd id="at-sea">{session.game.colony.birds.count(bird => bird.status == :at_sea)}</dd>
        </div>
        <div><dt>"Fund"</dt><dd id="fund">{dollars(session.game.fund)}</dd></div>
      </dl>
    </header>
    <main class="field">
      <div class="stage">
        <div class="viewport"><IslandCanvas/></div>
        if session.is_summer { <Caption/> } else { <Inspector/> }
        <Toolbar/>
      </div>
      <Desk/>
    </main>
    <toasts.ToastList/>
  </div>
}
