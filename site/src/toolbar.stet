// The bar along the top of the page.
import icons { Icon }
import ./city_menu { CityMenu }
import ./sharing { LinkNotice, RefusalNotice, ShareButton }
import ./studio

pub view Toolbar() {
  <header>
    <hgroup>
      <h1>"A City That Opens"</h1>
      <p>"A pop-up card, cut and folded from one sheet"</p>
    </hgroup>
    <div class="tools">
      <button
        class="ghost icon"
        aria-label="Undo"
        data-tip="Undo"
        disabled={not studio.can_undo}
        on.click={studio.step_back()}
      >
        <Icon name={icons.undo_2}/>
      </button>
      <button
        class="ghost icon"
        aria-label="Redo"
        data-tip="Redo"
        disabled={not studio.can_redo}
        on.click={studio.step_forward()}
      >
        <Icon name={icons.redo_2}/>
      </button>
      <CityMenu/>
      <button class="ghost" aria-label="Surprise me" on.click={studio.surprise_me()}>
        <Icon name={icons.dices}/><span class="wide-only">"Surprise me"</span>
      </button>
      <ShareButton/>
      <button class="primary" on.click={Window.print()}>
        <Icon name={icons.printer}/>"Print template"
      </button>
    </div>
    <RefusalNotice/>
    <LinkNotice/>
  </header>
}
