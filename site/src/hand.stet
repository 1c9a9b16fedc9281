// The station in the middle of a drag. It isn't part of the settled plan until it's set down, so an
// interrupted drag leaves nothing to clean up.
import ./rules/plan { Station }

// This has a file to itself so that only `hold` can change it, and a claim can rule that out.
pub var carried: Station? = none

pub fn hold(take station: Station?) { @carried = station }

pub fn put_back() { hold(none) }
