// The large part of the page, which shows the card in one way at a time.
import widgets/tabs
import ./opening { OpeningSlider }
import ./preview { Preview }
import ./printout { TemplatePanel }
import ./side_view { SideView }

table Showing | label: Str {
  card        | "Card"
  side        | "Side view"
  template    | "Template"
}

var showing = Showing.card

pub view Stage() {
  <main class="stage">
    <tabs.Tabs
      id="stage"
      aria-label="Views"
      items={Showing.all}
      selected={@showing}
      on.select={@showing = value}
    >
      view label(tab) { {tab.label} }
    </tabs.Tabs>
    if @showing == :card {
      <p class="hint">
        <span class="for-pointer">
          "Drag a building to move it or raise it. Drag the card to look around."
        </span>
        <span class="for-keys">"Use the arrow keys to look around."</span>
      </p>
    }
    <tabs.Panel id="stage" class="picture">
      match @showing {
        :card => <Preview/>
        :side => <SideView/>
        :template => <TemplatePanel/>
      }
    </tabs.Panel>
    if @showing != :template { <OpeningSlider/> }
  </main>
}
