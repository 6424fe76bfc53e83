import ./controls { PourList, Score, Tools, WordForm }
import ./session
import ./stage { Stage }

view Page() {
  <div class="page" on.keydown={controls.catch_letter(event)}>
    <header><h1>"Pour a Word of " <em>"Glaze"</em></h1></header>
    <main>
      <hgroup class="clue">
        <p>"The baker's theme"</p>
        <h2>{session.order.theme().clue}</h2>
      </hgroup>
      <Stage/>
      <Score/>
      <WordForm/>
      <Tools/>
      <PourList/>
    </main>
  </div>
}
