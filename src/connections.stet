// Counts the callers that are connected, whatever they have asked for.
pub shared port Connections = Count { enter, leave, is_crowded }

pub type Count { most: Size, open: Size = 0 }

pub fn Count.new(most: Size) -> Count { Count { most } }

fn Count.enter(edit self) { @open += 1 }

fn Count.leave(edit self) { @open -= 1 }

// Returns whether the last sixteenth of the connections has been reached. That's half of what a
// full queue leaves.
fn Count.is_crowded(self) -> Bool { @open > @most * 15 / 16 }
