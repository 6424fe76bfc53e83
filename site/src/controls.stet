// The field for a word, and the score and the list of pours that go with it.
import icons { Icon }
import widgets/dialog
import ./advice
import ./flavors
import ./game { Pour }
import ./session

// On a touch screen, the focus would bring up a keyboard that covers the cake.
pub fn focus_field() {
  if session.played.is_finished() { return }
  if not Window.matches_media("(pointer: coarse)") { Window.focus("word") }
}

// A letter goes into the word wherever the focus is.
pub fn catch_letter(event: KeyEvent) {
  if session.played.is_finished() or event.in_text_field { return }
  if event.ctrl or event.meta or event.alt { return }
  if event.key.size != 1 or advice.letters_of(event.key).is_empty() { return }
  event.prevent_default()
  session.enter(session.entry + event.key)
  Window.focus("word")
}

pub view Score() {
  played = session.played

  <dl class="score">
    <div><dt>"Pours"</dt><dd>{played.pours.size}</dd></div>
    <div><dt>"Par"</dt><dd>{session.recipe.par()}</dd></div>
    if session.best is some(best) { <div><dt>"Best"</dt><dd>{best.pours.size}</dd></div> }
    <div><dt>"Bare tiles"</dt><dd>{played.bare_count()}</dd></div>
  </dl>
}

pub view WordForm() {
  color = flavors.of_pour(session.played.pours.size)

  <form
    class="word-form {session.remark.tone.name}"
    style.--glaze="hsl({color.hue} {color.saturation}% {color.lightness}%)"
    on.submit={
      session.carry_out(:pour)
      focus_field()
    }
  >
    <input
      id="word"
      aria-label="Word"
      aria-describedby="remark"
      placeholder="Type a word"
      autocomplete="off"
      autocapitalize="none"
      spellcheck="false"
      value={session.entry}
      on.input={session.enter(value)}
      on.keydown.escape={session.enter("")}
      on.mount={focus_field()}
    />
    <button
      type="button"
      class="erase"
      aria-label="Erase a letter"
      disabled={session.entry.is_empty()}
      on.click={
        session.erase_letter()
        focus_field()
      }
    >
      <Icon name={icons.delete}/>
    </button>
    <button class="pour"><Icon name={icons.droplet}/>"Pour"</button>
    <p id="remark" role="status">{session.remark.text}</p>
  </form>
}

pub view Tools() {
  is_bare = session.is_bare()

  <div class="tools">
    <button
      disabled={is_bare}
      on.click={
        session.carry_out(:undo)
        focus_field()
      }
    >
      <Icon name={icons.undo_2}/>"Undo"
    </button>
    <button disabled={is_bare} on.click={await start_over()}>
      <Icon name={icons.rotate_ccw}/>"Start over"
    </button>
    <button
      disabled={session.played.is_finished() or (session.hint?.is_complete() else false)}
      on.click={
        session.carry_out(:hint)
        focus_field()
      }
    >
      <Icon name={icons.lightbulb}/>"Hint"
    </button>
    <p class="hint" role="status">
      if session.hint is some(hint) {
        fewest = session.solved.fewest
        "Try " <b>{hint.text()}</b>
        ". From here it can be done in {hint.pours_in_all.with_noun("pour", "pours")} in all."
        if hint.pours_in_all > fewest {
          " Undo {session.undos_needed.with_noun("pour", "pours")} to do it in {fewest}."
        }
      }
    </p>
    if session.can_show_best {
      <button class="best" on.click={await show_best()}>
        <Icon name={icons.trophy}/>"Show best"
      </button>
    }
  </div>
}

fn start_over() {
  is_sure = await dialog.confirm("Scrape off all the glaze?", accept: "Scrape it off")
  if is_sure { session.carry_out(:start_over) }
  focus_field()
}

fn show_best() {
  question = "Replace this glaze with your best finish?"
  if session.is_bare() or await dialog.confirm(question, accept: "Replace it") {
    session.carry_out(:show_best)
  }

  if session.played.is_finished() { Window.focus("result") } else { focus_field() }
}

pub view PourList(pours: [Pour], ...ol) {
  <ol class="pours" ...>
    for number, pour in pours key number {
      color = flavors.of_pour(number)
      <li style.--glaze="hsl({color.hue} {color.saturation}% {color.lightness}%)">
        <b>{pour.word}</b>" "<small>"+{pour.fresh.size}"</small>
      </li>
    }
  </ol>
}
