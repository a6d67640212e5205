// The page's frame: its header, and the screen that's chosen there.
import browser
import widgets/dialog
import widgets/shortcuts
import widgets/tabs
import widgets/toasts
import widgets/tooltips
import ./hand
import ./presses
import ./rules/game
import ./scene/canvas { IslandCanvas }
import ./scene/sprites
import ./screen { Screen }
import ./session
import ./views/caption { Caption }
import ./views/desk { Desk }
import ./views/goal { Ending }
import ./views/guide { Guide }
import ./views/inspector { Inspector }
import ./views/logbook { Logbook }
import ./views/parts { Sprite, dollars }
import ./views/register { Register }
import ./views/toolbar { Toolbar }

// A colony takes a long time to build, so nothing throws one away without asking.
claim before session.start_over() { dialog.confirm("Start a new island?") returned true }
claim never uses game.Game.new except [session.start_over, session.saved]

// The only other way to change what's saved is to take a step in the same game.
claim never uses Storage.set except [session.start_over, session.save_step]

view Page() {
  var listener = shortcuts.Listener()

  <div
    class="page"
    on.mount={presses.watch()}
    on.keydown.escape={
      // A skip may open the ending, which the browser would go on to close.
      if session.is_summer { event.prevent_default() }
      session.end_show()
      hand.drop_choice()
    }
    on.keydown={if @listener.press(event, toolbar.commands) is some(tool) { hand.pick_up(tool) }}
  >
    <Header/>
    <main>
      if session.is_save_unreadable {
        <p class="alert warning" role="alert">
          "Your saved island couldn't be read, so this is a new one."
        </p>
      }
      <tabs.Panel id="screens">
        match screen.current {
          :island => <Field/>
          :register => <Register/>
          :logbook => <Logbook/>
          :guide => <Guide/>
        }
      </tabs.Panel>
    </main>
    if session.shows_ending { <Ending on.close={session.close_ending()}/> }
    <dialog.ConfirmDialog/>
    <tooltips.Tooltips/>
    <toasts.ToastList/>
  </div>
}

view Header() {
  live at_sea = session.game.colony.birds.count(bird => bird.status == :at_sea)

  <header>
    <h1><Sprite drawing={sprites.puffin}/>"Bring Back the Puffins"</h1>
    <tabs.Tabs
      id="screens"
      aria-label="Screens"
      items={Screen.all}
      selected={screen.current}
      on.select={screen.show(value)}
    >
      view label(tab) { {tab.label} }
    </tabs.Tabs>
    <dl class="tally">
      <div><dt>"Year"</dt><dd id="year">{session.game.year()}</dd></div>
      <div><dt>"Pairs"</dt><dd id="pairs">{session.game.colony.nests.size}</dd></div>
      <div><dt>"At sea"</dt><dd>{@at_sea}</dd></div>
      <div><dt>"Fund"</dt><dd id="fund">{dollars(session.game.fund)}</dd></div>
    </dl>
  </header>
}

view Field() {
  <div class="field">
    <div class="stage">
      // On a phone the island is wider than the screen, and starts with its middle showing.
      <div
        class="viewport"
        on.mount={element.scroll_left = (element.scroll_width - element.client_width) / 2}
      >
        <IslandCanvas/>
      </div>
      if session.is_summer { <Caption/> } else { <Inspector/> }
      <Toolbar/>
    </div>
    <Desk/>
  </div>
}
