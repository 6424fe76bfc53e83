// What takes the place of the word's field when the cake is finished.
import icons { Icon }
import ./address
import ./calendar
import ./controls { PourList }
import ./medal
import ./notebook { Help }
import ./rating { Rating }
import ./session
import ./sharing

pub view Verdict() {
  pours = session.played.pours.size
  par = session.recipe.par()
  fewest = session.solved.fewest
  grade = Rating.of(pours, par)

  <section id="result" class="verdict" aria-label="Result" tabindex="-1" autofocus>
    <p class="stars">
      <span role="img" aria-label="{grade.stars} of 3 stars">{grade.star_text()}</span>
      if session.has_medal { <Medal/> }
    </p>
    <h3>
      {if pours == par and fewest < par { "Level with the baker!" } else { grade.title }}
    </h3>
    <p class="summary">{summary(grade, pours, par, fewest, session.attempt.help())}</p>
    <div class="row">
      <button on.click={await sharing.copy_result()}><Icon name={icons.share_2}/>"Share"</button>
      <button on.click={await sharing.save_picture()}>
        <Icon name={icons.download}/>"Picture"
      </button>
      <button
        class="primary"
        on.click={address.go_to_number(calendar.following(address.order.number))}
      >
        "Next cake"<Icon name={icons.arrow_right}/>
      </button>
    </div>
    // The key closes it for the next cake. Its words aren't drawn until it's been noted as seen.
    <details key={address.order.name()} on.toggle={session.see_recipe()}>
      <summary>"See the baker's recipe"</summary>
      if session.attempt.has_seen_recipe {
        <PourList pours={session.recipe.solution.pours} aria-label="The baker's pours"/>
      }
    </details>
    if fewest < par { <ShortestWay key={address.order.name()}/> }
  </section>
}

// It takes a search for each pour, so it isn't worked out until it's opened.
view ShortestWay() {
  var was_opened = false
  live way = session.solved.shortest_way()

  <details
    on.toggle={
      session.see_recipe()
      @was_opened = true
    }
  >
    <summary>"See the shortest way"</summary>
    if @was_opened {
      <PourList pours={@way.pours} aria-label="The shortest way"/>
    }
  </details>
}

pub view Medal() {
  <span role="img" aria-label="Medal for the fewest pours with no help">{medal.emoji}</span>
}

fn summary(grade: Rating, pours: Size, par: Size, fewest: Size, help: Help) -> Text {
  goal = match grade {
    :under_par | :at_par if pours == fewest => " No one can do it in fewer."
    :under_par | :at_par => " It can be done in {fewest}."
    :near_par => " Do it in {par} for three stars."
    :finished => " Do it in {rating.two_star_limit(par)} for two stars."
  }

  "It took {rating.effort(pours, help.hints)}{rating.recipe_mark(help.has_seen_recipe)}.{goal}"
}
