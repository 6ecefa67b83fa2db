// A list in which any range can be sorted up or down, again and again, at low amortized cost.

pub module
