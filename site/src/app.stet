import widgets/tooltips
import ./views/year_ahead { YearAhead }
import ./views/clump_panel { ClumpPanel }
import ./views/ground { SoilDefinitions }
import ./views/header { Header }
import ./views/hillside { Hillside }

view Page() {
  <div class="game">
    <SoilDefinitions/>
    <Header/>
    <main><Hillside/><YearAhead/></main>
    <ClumpPanel/>
    <tooltips.Tooltips/>
  </div>
}
