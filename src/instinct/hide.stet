// How tough a slime is.

// This has all that sets a tough slime apart from a soft one. `grate_glare` is the least glare that
// parts a neck on a grate. `wall_glare` is the least that parts one against a wall, as in a corner,
// if any does.
pub table Hide | dislike_of_grates: F64 | grate_glare: F64 | wall_glare: F64? | thread: Thread {
  soft         | 0.8                    | 0.15             | 0.55             | :melts
  tough        | 2.5                    | 0.4              | none             | :recoils
}

// What becomes of a thread of slime that's scorched.
pub type Thread = melts | recoils

// Only a spot that's beside the lantern gets this much glare.
pub const scorching_glare = 0.75
