// The tabs over the main picture.
import widgets/tabs
import ./wanderings { Wanderings }
import ../selection { Picture }
import ./families { Families }
import ./hillside { Hillside }
import ./market_loads { MarketLoads }

pub view Pictures() {
  <div class="pictures">
    <tabs.Tabs
      id="pictures"
      aria-label="Pictures of the garden"
      items={Picture.all}
      selected={selection.picture}
      on.select={selection.show(value)}
    >
      view label(picture) { {picture.label} }
    </tabs.Tabs>
    <tabs.Panel id="pictures">
      match selection.picture {
        :hillside => <Hillside/>
        :wanderings => <Wanderings/>
        :market_loads => <MarketLoads/>
        :families => <Families/>
      }
    </tabs.Panel>
  </div>
}
