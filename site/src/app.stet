import widgets/shortcuts
import widgets/tooltips
import ./commands
import ./game
import ./selection
import ./views/ending { Ending }
import ./views/year_ahead { YearAhead }
import ./views/clump_panel { ClumpPanel }
import ./views/ground { SoilDefinitions }
import ./views/header { Header }
import ./views/pictures { Pictures }

view Page() {
  var listener = shortcuts.Listener()

  // A phone that's on its side has no room for both, and starts on the hillside.
  task show_first_choice {
    if Window.matches_media("(orientation: portrait)") { selection.scroll_to_choice() }
  }

  <div
    class="game"
    on.keydown={
      if @listener.press(event, commands.all) is some(action) { commands.run(action, event.repeat) }
    }
  >
    <SoilDefinitions/>
    <Header/>
    <main>
      <Pictures/>
      if game.is_over { <Ending/> } else { <YearAhead/> }
    </main>
    <ClumpPanel/>
    <tooltips.Tooltips/>
  </div>
}
