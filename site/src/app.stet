import ./opening { OpeningSlider }
import ./preview { Preview }
import ./studio

view Page() {
  <div class="studio paper-{studio.design.paper.name}">
    <header><h1>"A City That Opens"</h1></header>
    <main class="stage">
      <div class="picture"><Preview/></div>
      <OpeningSlider/>
    </main>
  </div>
}
