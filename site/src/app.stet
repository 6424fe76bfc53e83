import site
import widgets/dialog
import widgets/tabs
import widgets/toasts
import widgets/tooltips
import ./address
import ./controls { PourList, Score, Tools, WordForm }
import ./help { Introduction }
import ./session
import ./sharing { BrowserOutbox, Outbox }
import ./sound
import ./stage { Stage }
import ./top_bar { TopBar }
import ./verdict { Verdict }

const config = site.Config { base: "./" }

with Outbox = BrowserOutbox {}

// A saved game only changes by a move or a removal, so the claims in moves.stet and
// notebook.stet hold for the whole page. A move that stops at catching up still saves earlier ones.
claim never uses Storage.set except [session.play, session.remove, session.catch_up, sound.toggle]

// Undo can't bring back glaze that has been scraped off or replaced, so the player has to agree to
// it.
claim before session.play(move) { move is not :start_over or dialog.confirm returned true }

claim before session.play(move) {
  move is not :show_best or dialog.confirm returned true or session.is_bare returned true
}

// No cake is removed unless the player has said yes, to a question that names it.
claim before session.remove(order) {
  dialog.confirm(title: "Remove {order.name()} from My cakes?") returned true
}

view Page() {
  <div class="page" on.keydown={controls.catch_letter(event)}>
    <TopBar/>
    <tabs.Panel id="tins">
      <main>
        <hgroup class="clue">
          <p>"The baker's theme"</p>
          <h2>{address.order.theme().clue}</h2>
        </hgroup>
        <Stage/>
        <Score/>
        if session.played.is_finished() { <Verdict/> } else { <WordForm/> }
        <Tools/>
        if session.played.pours.is_empty() {
          <Introduction/>
        } else {
          <PourList pours={session.played.pours} aria-label="Your pours"/>
        }
      </main>
    </tabs.Panel>
    <dialog.ConfirmDialog/>
    <toasts.ToastList/>
    <tooltips.Tooltips/>
  </div>
}
