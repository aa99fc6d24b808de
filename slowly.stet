// A deadline queue that also chooses the worker's speed, so that every job finishes on time at the
// gentlest pace.

pub module

import ./src/fraction

pub type Fraction = fraction.Fraction
