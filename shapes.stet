// Which ends a range has, and what decides each of them.

part of conformal

// A `symmetric` range reaches equally far on both sides of its prediction. An `upper_bound` has no
// lower end, and a `lower_bound` has no upper end. With `separate_ends`, each end has a cutoff of
// its own, and may take half of the misses.
pub type Shape = symmetric | upper_bound | lower_bound | separate_ends
