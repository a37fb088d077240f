// Steps, which give a panel fewer different cuts, so that the saw's stop is moved less often.

part of soundpanel

// A length that every cut is a multiple of, in the same unit as the cuts.
pub type Step { pub readonly length: u32 } where length > 0

pub Step is Equal

// This is the step wherever none is given.
pub const unit_step: Step = Step { length: 1 }

pub data ZeroStep {}

ZeroStep is Shown {
  fn text(self) -> Text {
    "a step can't be 0, since every cut has to be a multiple of it"
  }
}

pub fn Step.new(length: u32) -> Step fails ZeroStep {
  claim never panics
  claim succeeds == (length > 0)
  claim if succeeds { result.length == length }

  if length == 0 { fail ZeroStep {} }
  Step { length }
}
