// The cakes that the player has poured on, newest first.
import widgets/dialog { Dialog }
import ./address
import ./baker { Order }
import ./cake_canvas { CakeCanvas }
import ./medal_badge { MedalBadge }
import ./notebook { Attempt }
import ./picture/scene { Scene }
import ./puzzle { Puzzle }
import ./rating { Outcome }
import ./saving
import ./session

const shelf_size = 12

pub view Shelf(on.close) {
  live attempts = saving.notes.started()
  var wanted = shelf_size
  var shown = 1

  // Each cake has to be baked again, so they arrive one at a time to keep the page responsive.
  task fill {
    run while @shown < min(@wanted, @attempts.size)

    loop {
      await sleep(30ms)
      @shown += 1
    }
  }

  // The question belongs to the shelf, since another tab can take the cake's row away meanwhile.
  action ask_to_remove(order: Order) {
    skip if running

    question = "Remove {order.name()} from My cakes?"
    if await dialog.confirm(question, accept: "Remove it", is_destructive: true) {
      session.carry_out(:remove(order))
    }
  }

  <Dialog class="shelf" aria-label="My cakes" on.close={on.close()}>
    <h2>"My cakes"</h2>
    if @attempts.is_empty() { <p>"Pour a word on any cake, and it will be kept here."</p> }
    // The list takes the focus when a cake's Remove goes.
    <ul aria-label="Cakes" tabindex="-1">
      for attempt in @attempts[..min(@shown, @attempts.size)] key attempt.order.name() {
        <li>
          <ShelfCake
            attempt={attempt}
            on.pick={on.close()}
            on.remove={ask_to_remove(attempt.order)}
          />
        </li>
      }
    </ul>
    <footer>
      if @wanted < @attempts.size {
        <button on.click={@wanted += shelf_size}>"Show more"</button>
      }
      <button class="primary" on.click={on.close()}>"Close"</button>
    </footer>
  </Dialog>
}

// A cake that has ever been finished is shown at its best.
view ShelfCake(attempt: Attempt, on.pick, on.remove) {
  live baked = baker.bake(attempt.order)
  live best = attempt.best_finish(@baked.cake())
  live shown = @best?.game else attempt.game(@baked.cake())
  live solved = Puzzle.of(@baked)

  // Only a finished cake is worth the search.
  live outcome = if @best is some(best) {
    some(Outcome.of(@solved, best.game, best.help))
  } else {
    none
  }

  <a href={address.link(attempt.order)} on.click={on.pick()}>
    <CakeCanvas shown={Scene { game: @shown }} aria-label={attempt.order.theme().clue}/>
    <b>{attempt.order.name()}</b>
    <small>
      if @outcome is some(outcome) {
        {outcome.stars()}
        if outcome.has_medal { <MedalBadge/> }
        " {outcome.count()}"
      } else {
        "{@shown.bare_count().with_noun("tile", "tiles")} to go"
      }
    </small>
  </a>
  if @outcome?.has_medal else false {
    <p class="kept">"Kept for its medal"</p>
  } else {
    <button class="small" aria-label="Remove {attempt.order.name()}" on.click={on.remove()}>
      "Remove"
    </button>
  }
}
