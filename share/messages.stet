// What the page says ahead of time, in the words that the server would refuse with.

pub const sent_by_you = "You sent this set, so someone else has to approve it."
pub const standard_is_locked = "The standard is locked, since a set has been approved against it."
