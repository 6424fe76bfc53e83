// The prize for a finish at the fewest, made with no help.
import ./finishing { takes }
import ./game { Game }
import ./notebook { Attempt, Help }
import ./puzzle { Puzzle }

// `help` is what the game was made with.
pub fn is_earned(solved: Puzzle, played: Game, help: Help) -> Bool {
  require played.cake == solved.cake()
  claim result
    == (help == Help { hints: 0 }
      and played.is_finished()
      and takes(played.cake, [], played.pours.size))

  is_unaided = help.hints == 0 and not help.has_seen_recipe
  is_unaided and played.is_finished() and played.pours.size == solved.fewest
}

// Whether My cakes shows this cake with a medal.
pub fn is_held(solved: Puzzle, attempt: Attempt) -> Bool {
  best = attempt.best_finish(solved.cake()) else return false
  is_earned(solved, best.game, best.help)
}

// Whether these notes have a better best finish than some others on the same cake. Any finish beats
// none, then a medal wins, and then fewer pours.
pub fn has_better_finish(solved: Puzzle, attempt: Attempt, other: Attempt) -> Bool {
  best = attempt.best_finish(solved.cake()) else return false
  rival = other.best_finish(solved.cake()) else return true
  has_medal = is_earned(solved, best.game, best.help)
  if has_medal != is_earned(solved, rival.game, rival.help) { return has_medal }
  best.game.pours.size < rival.game.pours.size
}
