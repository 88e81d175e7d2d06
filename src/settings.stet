// What the user has asked the finder to look for.

// How often a fact has to be seen before it's printed.
pub type MinSupport = Int where it >= 1

// These have no defaults, so that code can't leave one out by mistake.
pub data Settings {
  min_support: MinSupport,
  is_indexed: Bool,  // whether `a[i] == x` is looked for
}
