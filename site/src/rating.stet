// How a finished cake compares with the baker's.

pub table Rating | stars: Int | title: Str {
  under_par      | 3          | "You beat the baker!"
  at_par         | 3          | "Perfectly glazed!"
  near_par       | 2          | "A fine marble!"
  finished       | 1          | "Every tile covered!"
}

pub fn Rating.of(pours: Size, par: Size) -> Rating {
  claim result.stars == if pours <= par { 3 } else if pours < 2 * par { 2 } else { 1 }
  claim (result is :under_par) == (pours < par)

  if pours < par { return :under_par }
  if pours == par { return :at_par }
  if pours <= two_star_limit(par) { :near_par } else { :finished }
}

pub fn two_star_limit(par: Size) -> Int { 2 * par - 1 }

// Such as "★★☆".
pub fn Rating.star_text(self) -> Text { "★".repeat(@stars) + "☆".repeat(3 - @stars) }

// Such as "6 pours and 1 hint".
pub fn effort(pours: Size, hints: Int) -> Text {
  help = if hints == 0 { "" } else { " and {hints.with_noun("hint", "hints")}" }
  pours.with_noun("pour", "pours") + help
}

pub fn recipe_mark(has_seen_recipe: Bool) -> Text {
  if has_seen_recipe { ", after seeing the recipe" } else { "" }
}

pub proof fn fewer_pours_never_lose_a_star(fewer: Size, more: Size, par: Size) {
  claim if fewer <= more { Rating.of(fewer, par).stars >= Rating.of(more, par).stars }
}

expect [4, 5, 6, 9, 10].map(pours => Rating.of(pours, 5).name)
  == ["under_par", "at_par", "near_par", "near_par", "finished"]
