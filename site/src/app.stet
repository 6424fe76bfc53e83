import ./cake_canvas { CakeCanvas }
import ./controls { PourList, Score, Tools, WordForm }
import ./flowing
import ./picture/scene { Scene }
import ./session

view Page() {
  <div class="page">
    <header><h1>"Pour a Word of " <em>"Glaze"</em></h1></header>
    <main>
      <hgroup class="clue">
        <p>"The baker's theme"</p>
        <h2>{session.order.theme().clue}</h2>
      </hgroup>
      <div class="stage">
        <CakeCanvas
          shown={Scene { game: session.played, preview: session.preview, time: flowing.time }}
          aria-label="The cake"
        />
      </div>
      <Score/>
      <WordForm/>
      <Tools/>
      <PourList/>
    </main>
  </div>
}
