// The rules that the store checks after every change. Nothing is saved if one is broken.
//
// They don't call `may_build` or `is_ruin`, so that a slip there can't change the rules too.
part of state

pub State is saved_state.Stored {
  fn rules(before: State, after: State, edit tx: saved_state.Tx) {
    save = Save { before, after, time: tx.now }

    keys_are_fixed = after.builders.all_changes(
      before.builders,
      (_, was, now) => was is none or was?.key_hash == now?.key_hash,
    )
    kept_keys_are_fixed = tx.keeps_rule("a name never passes to someone else", keys_are_fixed)
    proved require kept_keys_are_fixed

    activity_is_remembered = after.builders.all_changes(
      before.builders,
      (_, was, now) => match (was, now) {
        (some(earlier), some(later)) => earlier.last_active <= later.last_active
        else => true
      },
    )
    kept_activity_is_remembered =
      tx.keeps_rule("a builder's week is never cut short", activity_is_remembered)
    proved require kept_activity_is_remembered

    activity_is_current = after.builders.all_changes(
      before.builders,
      (_, was, now) => now?.last_active == was?.last_active or now?.last_active == tx.now,
    )
    kept_activity_is_current =
      tx.keeps_rule("activity is recorded at the time of the change", activity_is_current)
    proved require kept_activity_is_current

    common_is_fair =
      after.works.all_changes(before.works, (_, was, now) => save.is_fair_on_common(was, now))
    kept_common_is_fair = tx.keeps_rule(
      "a work on the common keeps its builder, and others may only remove or recut a ruin",
      common_is_fair,
    )
    proved require kept_common_is_fair

    keeper_decides = after.estates.all_changes(
      before.estates,
      (keeper, _, now) => now is not none and save.is_by(keeper),
    )
    kept_keeper_decides = tx.keeps_rule(
      "a moor is never freed, and only its keeper sets its wind and guests",
      keeper_decides,
    )
    proved require kept_keeper_decides

    estates_are_fair = after.estate_works.all_changes(
      before.estate_works,
      (key, was, now) => save.is_fair_on_estate(key.0, was, now),
    )
    kept_estates_are_fair = tx.keeps_rule(
      "only a keeper and guests build on a founded moor, and fairly",
      estates_are_fair,
    )
    proved require kept_estates_are_fair
  }
}

// ## The rules for one square
//
// Each says whether a save may turn what a square `was` into what it is `now`. A work is either
// raised, removed, recut or rebuilt. Whoever may remove a pipe may also recut it, and only its own
// builder may rebuild it in any other way.

// The State on each side of a change, and the time of that change.
data Save { before: read State, after: read State, time: Moment }

fn Save.is_fair_on_common(self, was: Work?, now: Work?) -> Bool {
  match (was, now) {
    (none, _) => true
    (some(removed), none) => @may_remove_on_common(removed.builder)
    (some(earlier), some(later)) if is_recut(earlier, later) =>
      @may_remove_on_common(earlier.builder)
    (some(earlier), some(later)) => earlier.builder == later.builder and @is_by(later.builder)
  }
}

// Works are removed by their own builder, or by anyone once they're ruins.
fn Save.may_remove_on_common(self, owner: Name) -> Bool { @is_by(owner) or @is_away(owner) }

fn Save.is_fair_on_estate(self, keeper: Name, was: Work?, now: Work?) -> Bool {
  guests = @before.estates.get(keeper)?.guests else return false
  match (was, now) {
    (none, none) => true
    (none, some(raised)) => @may_raise_on_estate(keeper, guests, raised.builder)
    (some(removed), none) => @may_remove_on_estate(keeper, guests, removed.builder)
    (some(earlier), some(later)) if is_recut(earlier, later) =>
      @may_remove_on_estate(keeper, guests, earlier.builder)
    (some(earlier), some(later)) =>
      earlier.builder == later.builder and @may_raise_on_estate(keeper, guests, later.builder)
  }
}

// On a founded moor, only the keeper and guests get new works, and only by their own act.
fn Save.may_raise_on_estate(self, keeper: Name, guests: Set<Name>, builder: Name) -> Bool {
  (builder == keeper or guests.has(builder)) and @is_by(builder)
}

// There, works are removed by their own builder, or by the keeper or a guest once they're ruins.
// The keeper's never are.
fn Save.may_remove_on_estate(self, keeper: Name, guests: Set<Name>, owner: Name) -> Bool {
  if @may_raise_on_estate(keeper, guests, owner) { return true }
  are_ruins = owner != keeper and (not guests.has(owner) or @is_away(owner))
  are_ruins and (@is_by(keeper) or guests.any(guest => @is_by(guest)))
}

fn Save.is_by(self, name: Name) -> Bool { is_acting(@after, name, @time) }

fn Save.is_away(self, name: Name) -> Bool {
  @before.builders.get(name) is some(builder) and @time - builder.last_active >= 168h
}

// Whether these are the same builder's pipe, with the same cap.
fn is_recut(earlier: Work, later: Work) -> Bool {
  earlier.builder == later.builder
    and earlier.structure is :tower(was)
    and later.structure is :tower(now)
    and was.is_capped == now.is_capped
}

// The store isn't told who made a change, but a change marks its builder as active at its own time.
// So a builder counts as acting if their last activity is at that `time`, or later.
fn is_acting(after: State, name: Name, time: Moment) -> Bool {
  after.builders.get(name) is some(builder) and builder.last_active >= time
}

// Whether a change keeps both rules on works. The changes claim this, for the rules' proofs.
spec fn is_fair_everywhere(before: State, after: State, time: Moment) -> Bool {
  save = Save { before, after, time }
  is_common_fair = every place: Square {
    (was, now) = (before.works.get(place), after.works.get(place))
    now == was or save.is_fair_on_common(was, now)
  }

  is_common_fair and every key: (Name, Square) {
    (was, now) = (before.estate_works.get(key), after.estate_works.get(key))
    now == was or save.is_fair_on_estate(key.0, was, now)
  }
}
