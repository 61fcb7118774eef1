// Says which moor is meant: the common, or the one that a builder founded and keeps.
import ./name { Name }

pub type Venue = common | kept_by(keeper: Name)

pub fn Venue.title(self) -> Text {
  match self {
    :common => "the common"
    :kept_by(keeper) => "{keeper}'s moor"
  }
}
