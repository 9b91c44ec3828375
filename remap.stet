// Turns a set of simultaneous byte-range copies into a fixed sequence of steps that can run in
// place, with a small scratch area for circular dependencies.

pub module

import ./src/moves
import ./src/plans

pub type Move = moves.Move
pub type Transfer = moves.Transfer
pub type Constant = moves.Constant

pub type Plan = plans.Plan
pub type Step = plans.Step
pub type StepOutOfBounds = plans.StepOutOfBounds
pub type TooSmall = plans.TooSmall

pub type Origin = moves.Origin
pub type Flaw = plans.Flaw
pub type WrongOrigin = plans.WrongOrigin
