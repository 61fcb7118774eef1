// What a builder may do to one square.
import ./moor { Structure, Work }
import ./name { Name }
import ./pipe { Pipe }
import ./refusal { Refusal }

pub type Order = raise(Structure) | set_cap(is_capped: Bool) | remove

// Whether `after` is what a builder who gave this order asked for, on a square that had `before`.
pub spec fn Order.is_fulfilled(self, builder: Name, before: Work?, after: Work?) -> Bool {
  match self {
    :raise(structure) =>
      after is some(work) and work.builder == builder and work.structure == structure
    :set_cap(is_capped) => before?.structure is some(:tower(was))
      and after?.builder == builder
      and after?.structure is some(:tower(pipe))
      and pipe.length == was.length
      and pipe.is_capped == is_capped
    :remove => after is none
  }
}

// Whether this order makes sense on a square that has `standing`, whoever built that.
pub spec fn Order.suits(self, standing: Work?) -> Bool {
  match self {
    :raise(_) => true
    :set_cap(_) => standing?.structure is some(:tower(_))
    :remove => standing is not none
  }
}

// Returns what will stand on a square once `builder`'s order is carried out there. `is_ruin` says
// whether what stands there now is a ruin, because its builder has been away for a week or has been
// dismissed from this moor. Anyone who may build on the moor may remove a ruin, and the caller
// checks that `builder` may build there.
pub fn outcome(standing: Work?, is_ruin: Bool, builder: Name, order: Order) -> Work? fails Refusal {
  // **Ownership.** Nobody can build in another's name, or do more to another's work than remove it
  // once it's a ruin.
  claim if succeeds { result is none or result?.builder == builder }
  claim if standing is some(work) and work.builder != builder {
    succeeds == (is_ruin and order is :remove)
  }

  // On a bare square or one's own, any order that makes sense is accepted.
  claim if standing is none or standing?.builder == builder { succeeds == order.suits(standing) }
  claim if succeeds { order.is_fulfilled(builder, standing, result) }

  if standing is some(work) and work.builder != builder {
    if not is_ruin {
      fail Refusal { reason: "That's {work.builder}'s, so you can't change it." }
    }

    if order is not :remove {
      fail Refusal { reason: "That's {work.builder}'s, but it's a ruin, so you may remove it." }
    }
  }

  match (order, standing?.structure) {
    (:raise(structure), _) => Work { builder, structure }
    (:set_cap(is_capped), some(:tower(pipe))) => {
      Work { builder, structure: :tower(Pipe { ..pipe, is_capped }) }
    }
    (:set_cap(_), _) => fail Refusal { reason: "There's no pipe there." }
    (:remove, some(_)) => none
    (:remove, none) => fail Refusal { reason: "There's nothing there." }
  }
}
