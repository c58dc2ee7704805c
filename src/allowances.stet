// The wood that's allowed for around whatever is sawn, in millimetres.

pub const kerf = 2       // what the saw takes, between two outlines, two layers or two lengths
pub const clearance = 3  // between an outline and a flaw
