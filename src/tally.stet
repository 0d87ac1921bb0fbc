// The predictions that have been submitted for one question, grouped into numbered ideas.
import ./diagram { Diagram }
import ./structure { have_same_structure, is_alike }

pub data Prediction { guess: Frozen<Diagram>, idea: Int }

// Predictions are kept by the student's id. An idea lasts while someone holds it, and its number
// isn't given to another.
pub type Tally { pub readonly predictions: Map<Int, Prediction> = Map(), last_idea: Int = 0 }
  // **Grouping.** Two predictions share an idea exactly when they have the same structure.
  claim every _, one in @predictions {
    every _, other in @predictions { (one.idea == other.idea) == is_alike(one.guess, other.guess) }
  }
  claim every _, prediction in @predictions { prediction.idea <= @last_idea }

pub fn Tally.new() -> Tally { Tally {} }

pub spec fn Tally.is_held(self, idea: Int) -> Bool {
  any _, prediction in @predictions { prediction.idea == idea }
}

// Exactly those who predicted this structure hold the idea, and it's none if nobody did.
pub spec fn Tally.is_idea_of(self, idea: Int?, drawn: Diagram) -> Bool {
  (every _, prediction in @predictions {
    (idea == prediction.idea) == is_alike(prediction.guess, drawn)
  }) and if idea is some(number) { @is_held(number) }
}

// Returns the idea that has this diagram's structure, if anyone holds it.
pub fn Tally.idea_like(self, drawn: Diagram) -> Int? {
  claim @is_idea_of(result, drawn)
  claim if result is some(idea) { idea <= @last_idea }

  var ruled_out = Set<Int>()
  for _, prediction in @predictions {
    invariant every _, other in @predictions {
      if ruled_out.has(other.idea) { not is_alike(other.guess, drawn) }
    }

    invariant every id, other in @predictions { _rest.has(id) or ruled_out.has(other.idea) }

    if ruled_out.has(prediction.idea) { continue }
    if have_same_structure(prediction.guess, drawn) { return prediction.idea }
    ruled_out.add(prediction.idea)
  }

  none
}

pub fn Tally.submit(edit self, student: Int, guess: Frozen<Diagram>) {
  claim @predictions.get(student) is some(prediction) and identical(prediction.guess, guess)
  claim every other: Int {
    other == student or identical(@predictions.get(other), (old @predictions).get(other))
  }

  idea = @idea_like(guess) else @last_idea + 1
  @last_idea = max(@last_idea, idea)
  @predictions[student] = Prediction { guess, idea }
}

pub fn Tally.withdraw(edit self, student: Int) { @predictions.swap_remove(student) }

// How many students hold each idea.
pub fn Tally.counts(self) -> Map<Int, Int> {
  claim every idea: Int {
    (result.get(idea) else 0) == @predictions.values().count(prediction => prediction.idea == idea)
  }

  var counts = Map<Int, Int>()
  for prediction in @predictions.values() { counts.increment(prediction.idea) }

  counts
}

// One student's drawing of an idea.
pub fn Tally.example(self, idea: Int) -> Frozen<Diagram>? {
  claim (result is not none) == @is_held(idea)
  claim if result is some(guess) {
    any _, prediction in @predictions {
      prediction.idea == idea and identical(prediction.guess, guess)
    }
  }

  @predictions.values().first_where(prediction => prediction.idea == idea)?.guess
}
