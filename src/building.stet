// What a builder may do to one square.
import ./moor { Structure, Work }
import ./name { Name }
import ./pipe { Pipe }
import ./refusal { Refusal }

pub type Order = raise(Structure) | set_cap(is_capped: Bool) | remove

// Returns what will stand on a square once `builder`'s order is carried out there.
pub fn outcome(standing: Work?, builder: Name, order: Order) -> Work? fails Refusal {
  // **Ownership.** Nobody can change another's work, or build in another's name.
  claim if standing is some(work) and work.builder != builder { fails }
  claim if succeeds { result is none or result?.builder == builder }

  if standing is some(work) and work.builder != builder {
    fail Refusal { reason: "That's {work.builder}'s, so you can't change it." }
  }

  match (order, standing?.structure) {
    (:raise(structure), _) => Work { builder, structure }
    (:set_cap(is_capped), some(:tower(pipe))) => {
      Work { builder, structure: :tower(Pipe { ..pipe, is_capped }) }
    }
    (:set_cap(_), _) => fail Refusal { reason: "There's no pipe there." }
    (:remove, some(_)) => none
    (:remove, none) => fail Refusal { reason: "There's nothing there." }
  }
}
