// The prize for a finish at the fewest, made with no help.
import ./finishing { takes }
import ./game { Game }
import ./notebook { Attempt, Help }
import ./puzzle { Puzzle }

pub const emoji = "🥇"

// `help` is what the game was made with.
pub fn is_earned(solved: Puzzle, played: Game, help: Help) -> Bool {
  require played.cake == solved.cake()
  claim result
    == (help == Help { hints: 0 }
      and played.is_finished()
      and takes(played.cake, [], played.pours.size))

  is_unaided = help.hints == 0 and not help.has_seen_recipe
  is_unaided and played.is_finished() and played.pours.size == solved.fewest
}

// Whether My cakes shows this cake with a medal. A finish in the oldest saves isn't noted as a
// best.
pub fn is_held(solved: Puzzle, attempt: Attempt) -> Bool {
  cake = solved.cake()
  match attempt.best_game(cake) {
    some(best) => is_earned(solved, best, attempt.best_help())
    none => is_earned(solved, attempt.game(cake), attempt.help())
  }
}

// Orders the notes on one cake by their best finish: a medal first, then fewer pours, and no finish
// last.
pub fn rank(solved: Puzzle, attempt: Attempt) -> (Bool, Bool, Int) {
  cake = solved.cake()
  best = attempt.with_best_noted(cake).best_game(cake) else return (false, false, 0)
  (is_held(solved, attempt), true, -best.pours.size)
}
