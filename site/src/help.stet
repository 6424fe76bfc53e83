// The rules, in the page's own words.
import widgets/dialog { Dialog }
import ./cake_canvas { CakeCanvas }
import ./game { Game }
import ./picture/scene { Scene }
import ./tiles

const small_cake = Game(tiles.from_rows(["sjo", "uaat", "mrmmy"]))
const example = Scene { game: small_cake, preview: small_cake.preview("jam") }

expect small_cake.preview("jam").waves.map(wave => wave.size) == [1, 2, 2]

// This stands in for the list of pours until there is one.
pub view Introduction() {
  <p class="introduction">
    "Type a word, or trace it on the tiles. Glaze runs down " <b>"every path that spells it"</b>
    ". Cover the whole cake in as few pours as you can."
  </p>
}

pub view HowToPlay(on.close) {
  <Dialog class="help" aria-label="How to play" on.close={on.close()}>
    // With the focus on its button, it would open at its end on a phone.
    <h2 tabindex="-1" autofocus>"How to play"</h2>
    <figure>
      <CakeCanvas
        shown={example}
        aria-label="A small cake, on which one J leads to two A tiles, and those to two M tiles"
      />
      <figcaption>"JAM splits in two, and covers five tiles."</figcaption>
    </figure>
    <ul>
      <li>
        <b>"Start at the glaze."</b>
        " A word begins in the top row, or on, beside or below any glaze."
      </li>
      <li>
        <b>"One tile for each letter."</b>
        " Glaze runs into every neighbor with the next letter, sideways or downhill. It never climbs, but it can cross old glaze and double back along a row."
      </li>
      <li>
        <b>"One stream has to finish the word."</b>
        " Streams that stop early still keep their tiles. The preview marks all that you'll cover."
      </li>
      <li>
        <b>"You can't get stuck."</b>
        " The baker has covered every cake with words from its theme, and par is how many that took. You may use any word in the list."
      </li>
      <li>
        <b>"Find the fewest."</b>
        " That's the smallest number of pours that covers the cake, and it can be under par. Reach it with no hints, and without seeing the recipe or the shortest way, to earn a medal."
      </li>
      <li>
        <b>"Hints lead to a shortest finish."</b>
        " Each gives one letter of a word to pour next, and rings the tiles where it starts. It also says how many pours you can still do it in, and how many to undo for the fewest."
      </li>
    </ul>
    <button class="primary" on.click={on.close()}>"Back to the cake"</button>
  </Dialog>
}
