// How steeply a bed dips.

// Whole degrees below the horizontal.
pub type Dip = Int where 0 <= it <= 90
