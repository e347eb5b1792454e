import ./views/ground { SoilDefinitions }
import ./views/hillside { Hillside }

view Page() {
  <main><SoilDefinitions/><Hillside/></main>
}
