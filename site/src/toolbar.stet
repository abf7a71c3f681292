// The bar along the top of the page.
import icons { Icon }
import ./studio

pub view Toolbar() {
  <header>
    <hgroup>
      <h1>"A City That Opens"</h1>
      <p>"A pop-up card, cut and folded from one sheet"</p>
    </hgroup>
    <div class="tools">
      <button
        class="ghost icon"
        aria-label="Undo"
        data-tip="Undo"
        disabled={not studio.can_undo}
        on.click={studio.step_back()}
      >
        <Icon name={icons.undo_2}/>
      </button>
      <button
        class="ghost icon"
        aria-label="Redo"
        data-tip="Redo"
        disabled={not studio.can_redo}
        on.click={studio.step_forward()}
      >
        <Icon name={icons.redo_2}/>
      </button>
      <button class="primary" on.click={Window.print()}>
        <Icon name={icons.printer}/>"Print template"
      </button>
    </div>
  </header>
}
