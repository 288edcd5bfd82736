// The three steps that every envelope goes through, in order.
import json { Json }

pub type Step = checking | opening | flattening
pub Step is Json

// One value for each step.
pub data PerStep<T> { checking: T, opening: T, flattening: T }

pub fn PerStep.at(self, step: Step) -> edit T {
  match step {
    :checking => @checking
    :opening => @opening
    :flattening => @flattening
  }
}

pub fn per_step<T: Owned>(value: fn(Step) -> T) -> PerStep<T> {
  PerStep { checking: value(:checking), opening: value(:opening), flattening: value(:flattening) }
}
