// Phrases that several replies share.
import ./moor { Work }
import ./note

// As in "ann's capped pipe".
pub fn title(work: Work) -> Text {
  kind = match work.structure {
    :tower(pipe) => if pipe.is_capped { "capped pipe" } else { "open pipe" }
    :shutter(_) => "shutter"
  }

  "{work.builder}'s {kind}"
}

// As in "ann's shutter, 40% open".
pub fn description(work: Work) -> Text {
  match work.structure {
    :tower(pipe) => {
      "{title(work)} of {pipe.length} mm, lowest note {note.describe(pipe.lowest_frequency())}"
    }
    :shutter(opening) => "{title(work)}, {opening}% open"
  }
}
