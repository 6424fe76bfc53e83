// What's saved between visits. It only has words, and the rules pour them again when they're read.
import json { Json }
import ./baker { Order }

pub data Attempt {
  order: Order,
  words: List<Text> = [],
  // The fewest words that have finished this cake.
  best: List<Text> = [],
  // How many letters of each of the baker's words have been given away.
  hints: Map<Text, u8> = Map(),
}

pub fn Attempt.hint_count(self) -> Int { @hints.values().sum(letters => Int(letters)) }

// The cake that was played last is at the end.
pub data Notebook { attempts: List<Attempt> = [] }
pub Notebook is Json

pub fn Notebook.attempt(self, order: Order) -> Attempt {
  @attempts.last_where(attempt => attempt.order == order) else Attempt { order }
}

// The cakes that have glaze on them, or once did in full, newest first.
pub fn Notebook.started(self) -> List<Attempt> {
  @attempts
    .filter(attempt => not attempt.words.is_empty() or not attempt.best.is_empty())
    .reversed()
}

pub fn Notebook.record(edit self, take attempt: Attempt) {
  // Playing one cake never loses the work on another.
  claim @attempts == old @attempts.filter(other => other.order != attempt.order) + [attempt]

  @attempts.retain(other => other.order != attempt.order)
  @attempts.push(attempt)
}
