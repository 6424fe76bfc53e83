// What takes the place of the word's field when the cake is finished.
import icons { Icon }
import ./address
import ./calendar
import ./controls { PourList }
import ./medal_badge { MedalBadge }
import ./session
import ./sharing

pub view Verdict() {
  outcome = session.outcome

  <section id="result" class="verdict" aria-label="Result" tabindex="-1" autofocus>
    <p class="stars">
      <span role="img" aria-label={outcome.stars_label()}>{outcome.stars()}</span>
      if outcome.has_medal { <MedalBadge/> }
    </p>
    <h3>{outcome.title()}</h3>
    <p class="summary">{outcome.summary()}</p>
    <div class="row">
      <button on.click={await sharing.copy_result()}><Icon name={icons.share_2}/>"Share"</button>
      <button on.click={await sharing.save_picture()}>
        <Icon name={icons.download}/>"Picture"
      </button>
      <button
        class="primary"
        on.click={address.go_to_number(calendar.following(address.order.number))}
      >
        "Next cake"<Icon name={icons.arrow_right}/>
      </button>
    </div>
    // The key closes it for the next cake. Its words aren't drawn until it's been noted as seen.
    <details key={address.order.name()} on.toggle={session.carry_out(:see_recipe)}>
      <summary>"See the baker's recipe"</summary>
      if session.attempt.has_seen_recipe {
        <PourList pours={session.recipe.solution.pours} aria-label="The baker's pours"/>
      }
    </details>
    if session.solved.fewest < session.recipe.par() { <ShortestWay key={address.order.name()}/> }
  </section>
}

// It takes a search for each pour, so it isn't worked out until it's opened.
view ShortestWay() {
  var was_opened = false
  live way = session.solved.shortest_way()

  <details
    on.toggle={
      session.carry_out(:see_recipe)
      @was_opened = true
    }
  >
    <summary>"See the shortest way"</summary>
    if @was_opened {
      <PourList pours={@way.pours} aria-label="The shortest way"/>
    }
  </details>
}
