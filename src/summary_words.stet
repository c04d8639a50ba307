// The words that a summary is written with, and that it's recognized by when it's read back.
//
// Summaries that have already been saved depend on these words, and on those of Period.describe and
// Terms.exclusivity. If one changed, they'd no longer be checked against the register as they are
// now. So to reword a summary, teach the reader the new words and leave it the old ones.

pub const greeting = "Offer summary for"

// Each of these labels begins a line, in this order.
pub const request = "Request"
pub const tune = "Tune"
pub const industry = "Industry"
pub const asked = "Asked for"
pub const granted = "Granted"

// One of these takes the place of the last label if nothing is granted.
pub const held = "This request is on hold"
pub const declined = "This request is declined"

// The sentence that promises sole use has the name of the family's original between these.
pub const before_original = "No other client may use a tune of the"
pub const after_original = "family in this industry,"
