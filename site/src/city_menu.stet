// The Start from menu, which has the samples and then the earlier cities.
import icons { Icon }
import widgets/menus
import widgets/toasts
import ./cities { City }
import ./design { Design }
import ./direction { direction_of }
import ./skyline { skyline }
import ./studio

fn name_of(place: Int) -> Text { "My earlier city {place + 1}" }

action remove(place: Int) {
  overlap if running

  city = studio.remove_earlier_city(place) else return
  if await toasts.show_with_button("{name_of(place)} was removed.", "Put back") {
    studio.put_back(place, city)
  }
}

pub view CityMenu() {
  <menus.Menu class="ghost" aria-label="Start from">
    view label() {
      <Icon name={icons.castle}/><span class="wide-only">"Start from"</span>
    }
    for city in City.all {
      <menus.MenuItem on.click={studio.start_from(city)}>{city.label}</menus.MenuItem>
    }
    for place, kept in studio.earlier_cities key place {
      if kept is some(city) { <EarlierCity place={place} city={city}/> }
    }
  </menus.Menu>
}

view EarlierCity(place: Int, city: Design) {
  <div class="earlier-city" role="group">
    <menus.MenuItem
      aria-label={name_of(place)}
      aria-describedby="earlier-greeting-{place}"
      on.click={studio.bring_back(city)}
    >
      // Every picture has room for the largest card, so they're all to one scale.
      <svg class="skyline paper-{city.paper.name}" viewBox="-88 -128 176 132" aria-hidden="true">
        for depth, walls in skyline(city) key depth { <path d={walls}/> }
      </svg>
      <span>
        <span class="name">{name_of(place)}</span>
        <small id="earlier-greeting-{place}" class="muted" dir={direction_of(city.greeting)}>
          {city.greeting}
        </small>
      </span>
    </menus.MenuItem>
    <menus.MenuItem aria-label="Remove {name_of(place)}" on.click={remove(place)}>
      <Icon name={icons.trash_2}/>
    </menus.MenuItem>
  </div>
}
