// Says which moor is meant: the common, or the one that a builder founded and keeps.
import ./name { Name }

pub type Venue = common | kept_by(keeper: Name)
