// The prize for a finish at the fewest, made with no help.
import ./finishing { takes }
import ./game { Game }
import ./notebook { Help }
import ./puzzle { Puzzle }

pub const emoji = "🥇"

// `help` is what the game was made with.
pub fn is_earned(solved: Puzzle, played: Game, help: Help) -> Bool {
  require played.cake == solved.recipe.solution.cake
  claim result
    == (help == Help { hints: 0 }
      and played.is_finished()
      and takes(played.cake, [], played.pours.size))

  is_unaided = help.hints == 0 and not help.has_seen_recipe
  is_unaided and played.is_finished() and played.pours.size == solved.fewest
}
