// What the user has asked the finder to look for.

// How often a fact has to be seen before it's printed.
pub type MinSupport = Int where it >= 1
