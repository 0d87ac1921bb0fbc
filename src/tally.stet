// The predictions that have been submitted for one question, grouped into numbered ideas.
import ./diagram { Diagram }
import ./structure { Shape, is_alike, shape_of }

pub data Prediction { guess: Frozen<Diagram>, shape: Shape, idea: Int }

// Predictions are kept by the student's id. An idea lasts while someone holds it, and its number
// isn't given to another.
pub type Tally { pub readonly predictions: Map<Int, Prediction> = Map(), last_idea: Int = 0 }
  // **Grouping.** Two predictions share an idea exactly when they have the same structure.
  claim every _, one in @predictions {
    every _, other in @predictions { (one.idea == other.idea) == is_alike(one.guess, other.guess) }
  }
  claim every _, prediction in @predictions { prediction.idea <= @last_idea }
  claim every _, prediction in @predictions { prediction.shape.describes(prediction.guess) }

pub fn Tally.new() -> Tally { Tally {} }

pub spec fn Tally.is_held(self, idea: Int) -> Bool {
  any _, prediction in @predictions { prediction.idea == idea }
}

// Exactly those who predicted this structure hold the idea, and it's none if nobody did.
pub spec fn Tally.is_idea_of(self, idea: Int?, drawn: Diagram) -> Bool {
  (every _, prediction in @predictions {
    (idea == prediction.idea) == is_alike(prediction.guess, drawn)
  }) and if idea is some(number) { @is_held(number) }
}

// Returns the idea that has this diagram's structure, if anyone holds it.
pub fn Tally.idea_like(self, drawn: Diagram) -> Int? {
  claim @is_idea_of(result, drawn)

  shape = shape_of(drawn)
  prove every _, other in @predictions {
    (other.shape == shape) == is_alike(other.guess, drawn)
  } by {
    structure.shapes_decide_structure(other.shape, other.guess, shape, drawn)
  }

  for _, prediction in @predictions {
    if prediction.shape == shape { return prediction.idea }
  }

  none
}

// A student can time this, so it takes the same steps whether or not a classmate agrees. It looks
// at every digest, and then compares one whole shape, which is a stand-in's if the idea is new.
pub fn Tally.submit(edit self, student: Int, guess: Frozen<Diagram>) {
  claim @predictions.get(student) is some(prediction) and identical(prediction.guess, guess)
  claim every other: Int {
    other == student or identical(@predictions.get(other), (old @predictions).get(other))
  }

  shape = shape_of(guess)
  prove every _, other in @predictions {
    (other.shape == shape) == is_alike(other.guess, guess)
  } by {
    structure.shapes_decide_structure(other.shape, other.guess, shape, guess)
  }

  stand_in = Prediction { guess, shape: shape.unshared(), idea: @last_idea + 1 }
  candidates = [stand_in] + @predictions.values()
  found = candidates[last_with_digest(candidates, shape)]

  // The shapes only differ if their digests collide.
  idea = if found.shape == shape { found.idea } else { @idea_like(guess) else stand_in.idea }
  @last_idea = max(@last_idea, idea)
  @predictions[student] = Prediction { guess, shape, idea }
}

// Returns the position of the last candidate that has this shape's digest, or else 0. It uses
// arithmetic, because even a branch takes a different time when there's a match.
fn last_with_digest(candidates: [Prediction], shape: Shape) -> Int {
  claim every at in result + 1..candidates.size { candidates[at].shape != shape }

  var found = 0
  for at, candidate in candidates {
    found = max(found, at * Int(candidate.shape.has_digest_of(shape)))
  }

  found
}

pub fn Tally.withdraw(edit self, student: Int) { @predictions.swap_remove(student) }

// How many students hold each idea.
pub fn Tally.counts(self) -> Map<Int, Int> {
  claim every idea: Int {
    (result.get(idea) else 0) == @predictions.values().count(prediction => prediction.idea == idea)
  }

  var counts = Map<Int, Int>()
  for prediction in @predictions.values() { counts.increment(prediction.idea) }

  counts
}

// One student's drawing of an idea.
pub fn Tally.example(self, idea: Int) -> Frozen<Diagram>? {
  claim (result is not none) == @is_held(idea)
  claim if result is some(guess) {
    any _, prediction in @predictions {
      prediction.idea == idea and identical(prediction.guess, guess)
    }
  }

  @predictions.values().first_where(prediction => prediction.idea == idea)?.guess
}
