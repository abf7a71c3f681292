// The panel for adding buildings, picking one and adjusting it.
import icons { Icon }
import widgets/tabs
import ./building { Building, Dial, Kind, Roof, Windows }
import ./design { max_buildings }
import ./dials { DialControl }
import ./notes { notes_on }
import ./stationery { Stationery }
import ./studio

table silhouette(kind: Kind) -> Str {
  :tower   => "M10 30V14h2V9h2l2-8 2 8h2v5h2v16ZM13 17v4h2v-4ZM17 17v4h2v-4ZM13 23v4h2v-4ZM17 23v4h2v-4Z"
  :terrace => "M1 30v-9h5v-8h20v8h5v9ZM5 24v3h3v-3ZM14.5 24v3h3v-3ZM24 24v3h3v-3ZM10 16v3h3v-3ZM19 16v3h3v-3Z"
  :stairs  => "M3 30v-5h6v-5h6v-5h6v-5h8v20Z"
  :arch    => "M3 30V9h26v21h-6v-9a7 7 0 0 0-14 0v9Z"
}

table Topic  | label: Str {
  buildings  | "Buildings"
  stationery | "Paper and greeting"
}

var topic = Topic.buildings

pub fn show_buildings() { @topic = :buildings }

pub view Inspector() {
  <aside>
    <tabs.Tabs
      id="topic"
      aria-label="Settings"
      items={Topic.all}
      selected={@topic}
      on.select={@topic = value}
    >
      view label(tab) { {tab.label} }
    </tabs.Tabs>
    <tabs.Panel id="topic" class="settings">
      match @topic {
        :buildings => <Buildings/>
        :stationery => <Stationery/>
      }
    </tabs.Panel>
  </aside>
}

view Buildings() {
  <Catalog/>
  if studio.selected is some(index) {
    <Picker/>
    <Controls name={studio.design.name_of(index)} building={studio.design.buildings[index]}/>
    <Notes owner={index}/>
  } else {
    <p class="empty">"The sheet is blank. Add a building, and it'll rise from the fold."</p>
  }
}

view Catalog() {
  <div class="catalog">
    for kind in Kind.all {
      <button aria-label="Add {kind.name}" disabled={studio.is_full} on.click={studio.add(kind)}>
        <svg viewBox="0 0 32 32" aria-hidden="true"><path d={silhouette(kind)}/></svg>
        "+ {kind.label}"
      </button>
    }
  </div>
  if studio.is_full {
    <p class="muted">"A card holds {max_buildings} buildings at most."</p>
  }
}

view Picker() {
  <div class="picker" role="group" aria-label="Building to adjust">
    for index in 0..studio.design.buildings.size {
      <button class="small" aria-pressed={studio.selected == index} on.click={studio.select(index)}>
        {studio.design.name_of(index)}
      </button>
    }
  </div>
}

view Controls(name: Str, building: Building) {
  <header>
    <h2>{name}</h2>
    <label>
      <input
        type="checkbox"
        role="switch"
        checked={building.has_twin}
        on.change={studio.change_building(Building { ..building, has_twin: checked })}
      />
      "Mirror twin"
    </label>
    <button
      class="ghost icon"
      aria-label="Remove {name}"
      data-tip="Remove"
      on.click={studio.remove_selected()}
    >
      <Icon name={icons.trash_2}/>
    </button>
  </header>
  <div class="dials">
    for dial in Dial.all { <DialControl dial={dial} building={building}/> }
    <div class="styles">
      <label>
        "Windows"
        <select
          value={building.windows}
          on.change={studio.change_building(Building { ..building, windows: value })}
        >
          for windows in Windows.all { <option value={windows.name}>{windows.label}</option> }
        </select>
      </label>
      <label>
        "Roof"
        <select
          value={building.roof}
          on.change={studio.change_building(Building { ..building, roof: value })}
        >
          for roof in Roof.all { <option value={roof.name}>{roof.label}</option> }
        </select>
      </label>
    </div>
  </div>
}

view Notes(owner: Int) {
  <ul class="notes" aria-live="polite">
    for note in notes_on(owner, studio.design, studio.plan) key note.text {
      <li class.changed={note.is_warning}>
        <Icon name={if note.is_warning { icons.scissors } else { icons.layers }}/>
        {note.text}
      </li>
    }
  </ul>
}
