// The steps of a method, right or wrong, and the answer that they come to.
import ./answer { Answer }

// `is_mistake` marks a step where the slip itself happens, and not one that follows from it.
pub data Step { text: Text, is_mistake: Bool = false }

pub data Working { steps: List<Step>, answer: Answer }

pub spec fn is_faultless(steps: [Step]) -> Bool {
  every step in steps { not step.is_mistake }
}

pub fn step(take text: Text) -> Step { Step { text } }

pub fn mistake(take text: Text) -> Step { Step { text, is_mistake: true } }

// The same working, with another step in front.
pub fn Working.after(take self, take first: Step) -> Working {
  @steps.insert(0, first)
  self
}
