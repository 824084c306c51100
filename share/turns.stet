// Whose turn it is on an arrangement, as both the server and the page tell it.

// What the viewer can do to an arrangement.
pub type Step = agree | back_out | approve | refuse

// Whether it's waiting for the answer of someone who can take these steps.
pub fn is_my_turn(steps: [Step]) -> Bool { steps.has(:agree) or steps.has(:approve) }
