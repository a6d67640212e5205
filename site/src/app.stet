import widgets/shortcuts
import widgets/toasts
import ./hand
import ./scene/canvas { IslandCanvas }
import ./session
import ./views/parts { dollars }
import ./views/toolbar { Toolbar }

view Page() {
  var listener = shortcuts.Listener()

  <div
    class="page"
    on.keydown={if @listener.press(event, toolbar.commands) is some(tool) { hand.pick_up(tool) }}
  >
    <header>
      <h1>"Bring Back the Puffins"</h1>
      <dl class="tally">
        <div><dt>"Fund"</dt><dd id="fund">{dollars(session.game.fund)}</dd></div>
      </dl>
    </header>
    <main class="field">
      <div class="stage">
        <div class="viewport"><IslandCanvas/></div>
        <Toolbar/>
      </div>
    </main>
    <toasts.ToastList/>
  </div>
}
