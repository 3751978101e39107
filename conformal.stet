// Wraps any model's outputs in ranges or label sets that are calibrated on its held-out errors.

pub module

part audit, coverage, cutoff, faults, groups, labels, ranges
