// How many proposals a speaker may have at once.
pub const max_proposals = 3
