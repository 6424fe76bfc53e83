import site
import widgets/dialog
import widgets/tabs
import ./address
import ./controls { PourList, Score, Tools, WordForm }
import ./stage { Stage }
import ./top_bar { TopBar }

const config = site.Config { base: "./" }

view Page() {
  <div class="page" on.keydown={controls.catch_letter(event)}>
    <TopBar/>
    <tabs.Panel id="tins">
      <main>
        <hgroup class="clue">
          <p>"The baker's theme"</p>
          <h2>{address.order.theme().clue}</h2>
        </hgroup>
        <Stage/>
        <Score/>
        <WordForm/>
        <Tools/>
        <PourList/>
      </main>
    </tabs.Panel>
    <dialog.ConfirmDialog/>
  </div>
}
