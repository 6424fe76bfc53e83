// How a finished cake compares with the baker's, and all the wording of that.
import ./game { Game }
import ./medal
import ./notebook { Help }
import ./puzzle { Puzzle }

// Par is only level with the baker on a cake that can be done in fewer.
pub table Rating | stars: Int | title: Str {
  under_par      | 3          | "You beat the baker!"
  perfect        | 3          | "Perfectly glazed!"
  level          | 3          | "Level with the baker!"
  near_par       | 2          | "A fine marble!"
  finished       | 1          | "Every tile covered!"
}

pub fn Rating.of(pours: Size, par: Size, fewest: Size) -> Rating {
  claim result.stars == if pours <= par { 3 } else if pours < 2 * par { 2 } else { 1 }
  claim (result is :under_par) == (pours < par)

  if pours < par { return :under_par }
  if pours == par {
    return if fewest < par { :level } else { :perfect }
  }

  if pours <= two_star_limit(par) { :near_par } else { :finished }
}

fn two_star_limit(par: Size) -> Int { 2 * par - 1 }

pub proof fn fewer_pours_never_lose_a_star(fewer: Size, more: Size, par: Size, fewest: Size) {
  claim if fewer <= more {
    Rating.of(fewer, par, fewest).stars >= Rating.of(more, par, fewest).stars
  }
}

expect [4, 5, 6, 9, 10].map(pours => Rating.of(pours, 5, 4).name)
  == ["under_par", "level", "near_par", "near_par", "finished"]

expect Rating.of(5, 5, 5) == :perfect

// All that the verdict, the shared text and My cakes say about a finish.
pub type Outcome {
  rating: Rating,
  pub readonly has_medal: Bool,
  pours: Size,
  par: Size,
  fewest: Size,
  help: Help,
}

// `help` is what the game was made with.
pub fn Outcome.of(solved: Puzzle, finished: Game, help: Help) -> Outcome {
  (pours, par, fewest) = (finished.pours.size, solved.recipe.par(), solved.fewest)
  has_medal = medal.is_earned(solved, finished, help)
  Outcome { rating: Rating.of(pours, par, fewest), has_medal, pours, par, fewest, help }
}

pub const medal_emoji = "🥇"
pub const medal_label = "Medal for the fewest pours with no help"

pub fn Outcome.title(self) -> Str { @rating.title }

// Such as "★★☆", which a screen reader calls "2 of 3 stars".
pub fn Outcome.stars(self) -> Text { "★".repeat(@rating.stars) + "☆".repeat(3 - @rating.stars) }
pub fn Outcome.stars_label(self) -> Text { "{@rating.stars} of 3 stars" }

// Such as "6 pours".
pub fn Outcome.count(self) -> Text { @pours.with_noun("pour", "pours") }

// Such as "It took 6 pours and 1 hint. Do it in 5 for three stars."
pub fn Outcome.summary(self) -> Text { "It took {@effort()}{@recipe_mark()}. {@goal()}" }

// Such as "★★☆ 6 pours and 1 hint, par 5".
pub fn Outcome.shared_line(self) -> Text {
  prize = if @has_medal { medal_emoji } else { "" }
  "{@stars()}{prize} {@effort()}, par {@par}{@recipe_mark()}"
}

fn Outcome.effort(self) -> Text {
  if @help.hints == 0 { return @count() }
  "{@count()} and {@help.hints.with_noun("hint", "hints")}"
}

fn Outcome.recipe_mark(self) -> Str {
  if @help.has_seen_recipe { ", after seeing the recipe" } else { "" }
}

fn Outcome.goal(self) -> Text {
  match @rating {
    :under_par | :perfect | :level if @pours == @fewest => "No one can do it in fewer."
    :under_par | :perfect | :level => "It can be done in {@fewest}."
    :near_par => "Do it in {@par} for three stars."
    :finished => "Do it in {two_star_limit(@par)} for two stars."
  }
}
