// The prize for a finish at the fewest, made with no help.
import ./game { Game }
import ./notebook { Help }
import ./puzzle { Puzzle }

pub const emoji = "🥇"

// `help` is what the game was made with.
pub fn is_earned(solved: Puzzle, played: Game, help: Help) -> Bool {
  is_unaided = help.hints == 0 and not help.has_seen_recipe
  is_unaided and played.is_finished() and played.pours.size == solved.fewest
}
