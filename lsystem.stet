// Grows bracketed sequences of your own symbols by parallel rewriting.

pub module

import ./sequence

pub type Token<S> = sequence.Token<S>
pub type Sequence<S: Owned + Copy> = sequence.Sequence<S>
pub type Unbalanced = sequence.Unbalanced
