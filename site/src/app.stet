import widgets/tooltips
import ./views/year_ahead { YearAhead }
import ./views/clump_panel { ClumpPanel }
import ./views/ground { SoilDefinitions }
import ./views/header { Header }
import ./views/pictures { Pictures }

view Page() {
  <div class="game">
    <SoilDefinitions/>
    <Header/>
    <main><Pictures/><YearAhead/></main>
    <ClumpPanel/>
    <tooltips.Tooltips/>
  </div>
}
