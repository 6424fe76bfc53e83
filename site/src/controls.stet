// The field for a word, and the score and the list of pours that go with it.
import icons { Icon }
import ./flavors
import ./session

pub view Score() {
  played = session.played

  <dl class="score">
    <div><dt>"Pours"</dt><dd>{played.pours.size}</dd></div>
    <div><dt>"Par"</dt><dd>{session.recipe.par()}</dd></div>
    <div><dt>"Bare tiles"</dt><dd>{played.cake.size - played.glazed.size}</dd></div>
  </dl>
}

pub view WordForm() {
  color = flavors.of_pour(session.played.pours.size)

  <form
    class="word-form {session.remark.tone.name}"
    style.--glaze="hsl({color.hue} {color.saturation}% {color.lightness}%)"
    on.submit={session.pour()}
  >
    <input
      id="word"
      aria-label="Word"
      aria-describedby="remark"
      placeholder="Type a word"
      autocomplete="off"
      autocapitalize="none"
      spellcheck="false"
      value={session.entry}
      on.input={session.enter(value)}
    />
    <button class="pour"><Icon name={icons.droplet}/>"Pour"</button>
    <p id="remark" role="status">{session.remark.text}</p>
  </form>
}

pub view Tools() {
  <div class="tools">
    <button disabled={session.played.pours.is_empty()} on.click={session.undo()}>
      <Icon name={icons.undo_2}/>"Undo"
    </button>
  </div>
}

pub view PourList() {
  <ol class="pours" aria-label="Your pours">
    for number, pour in session.played.pours key number {
      color = flavors.of_pour(number)
      <li style.--glaze="hsl({color.hue} {color.saturation}% {color.lightness}%)">
        <b>{pour.word}</b>" "<small>"+{pour.fresh.size}"</small>
      </li>
    }
  </ol>
}
