// Whether a model is of a series' values as they stand, or of their natural logarithms.
pub type Scale = original | log
