// The predictions that have been submitted for one question, grouped into numbered ideas.
import ./diagram { Diagram }
import ./structure { Shape, is_alike, shape_of }

pub data Prediction { guess: Frozen<Diagram>, shape: Shape, idea: Int }

// Predictions are kept by the student's id. An idea lasts while someone holds it, and its number
// isn't given to another.
pub type Tally { pub readonly predictions: Map<Int, Prediction> = Map(), last_idea: Int = 0 }
  // **Grouping.** Two predictions share an idea exactly when they have the same structure.
  claim every _, one in @predictions {
    every _, other in @predictions { (one.idea == other.idea) == is_alike(one.guess, other.guess) }
  }
  claim every _, prediction in @predictions { prediction.idea <= @last_idea }
  claim every _, prediction in @predictions { prediction.shape.describes(prediction.guess) }

pub fn Tally.new() -> Tally { Tally {} }

pub spec fn Tally.is_held(self, idea: Int) -> Bool {
  any _, prediction in @predictions { prediction.idea == idea }
}

// Exactly those who predicted this structure hold the idea, and it's none if nobody did.
pub spec fn Tally.is_idea_of(self, idea: Int?, drawn: Diagram) -> Bool {
  (every _, prediction in @predictions {
    (idea == prediction.idea) == is_alike(prediction.guess, drawn)
  }) and if idea is some(number) { @is_held(number) }
}

// Returns the idea that has this diagram's structure, if anyone holds it.
pub fn Tally.idea_like(self, drawn: Diagram) -> Int? {
  claim @is_idea_of(result, drawn)

  @idea_with(shape_of(drawn), proof_only(drawn))
}

// This compares shapes, and doesn't walk anyone's guess. A student can time their own SUBMIT, and
// the length of those walks would tell them what their classmates had predicted.
fn Tally.idea_with(self, shape: Shape, drawn: ProofOnly<Diagram>) -> Int? {
  proved require shape.describes(drawn)
  claim @is_idea_of(result, drawn)
  claim if result is some(idea) { idea <= @last_idea }

  prove every _, other in @predictions {
    (other.shape == shape) == is_alike(other.guess, drawn)
  } by {
    structure.shapes_decide_structure(other.shape, other.guess, shape, drawn)
  }

  // Stop at a match. Each one takes a full comparison, so going on would give away a popular idea.
  for _, prediction in @predictions {
    if prediction.shape == shape { return prediction.idea }
  }

  none
}

pub fn Tally.submit(edit self, student: Int, guess: Frozen<Diagram>) {
  claim @predictions.get(student) is some(prediction) and identical(prediction.guess, guess)
  claim every other: Int {
    other == student or identical(@predictions.get(other), (old @predictions).get(other))
  }

  shape = shape_of(guess)
  idea = @idea_with(shape, proof_only(guess.value)) else @last_idea + 1
  @last_idea = max(@last_idea, idea)
  @predictions[student] = Prediction { guess, shape, idea }
}

pub fn Tally.withdraw(edit self, student: Int) { @predictions.swap_remove(student) }

// How many students hold each idea.
pub fn Tally.counts(self) -> Map<Int, Int> {
  claim every idea: Int {
    (result.get(idea) else 0) == @predictions.values().count(prediction => prediction.idea == idea)
  }

  var counts = Map<Int, Int>()
  for prediction in @predictions.values() { counts.increment(prediction.idea) }

  counts
}

// One student's drawing of an idea.
pub fn Tally.example(self, idea: Int) -> Frozen<Diagram>? {
  claim (result is not none) == @is_held(idea)
  claim if result is some(guess) {
    any _, prediction in @predictions {
      prediction.idea == idea and identical(prediction.guess, guess)
    }
  }

  @predictions.values().first_where(prediction => prediction.idea == idea)?.guess
}
