// Identifies an edit, and orders it among all the others in the same way on every device. `time` is
// a Lamport clock, so an edit is later than all that its author had heard of.
pub data Stamp { time: Int, author: Text }

pub Stamp is Ordered
