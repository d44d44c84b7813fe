// One map that stands for every combination of a set of options.

pub module

import ./condition

pub type Condition = condition.Condition
pub type Term = condition.Term
