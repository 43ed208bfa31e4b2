// Why rolling the trains one at a time, lowest first, is right: a train's step settles what becomes
// of it, and the later steps, of trains that are no lower, don't undo that.
part of rules

pub spec fn events_of(event: Event?) -> [Event] {
  if event is some(news) { [news] } else { [] }
}

pub spec fn are_apart(group: [Train]) -> Bool {
  every one in group {
    every other in group { one == other or not one.patch().meets(other.patch()) }
  }
}

proof fn join_keeps_parts(train: Train, behind: Train, ahead: Train, whole: Train) {
  require is_joined(behind, ahead, whole) and behind.facing == :south
  require train == behind or is_part_of(train, ahead)

  claim is_part_of(train, whole)
}

pub proof fn step_settles_mover(
  mover: Train,
  was: [Train],
  now: [Train],
  events: [Event],
  event: Event?,
) {
  require is_step(mover, was, now, event) and was.has(mover) and are_apart(now)

  claim has_rolled(mover, now, events + events_of(event))

  if event is some(:joined(behind, ahead))
      and now.first_where(whole => is_joined(behind, ahead, whole)) is some(whole) {
    join_keeps_parts(mover, behind, ahead, whole)
    prove whole.patch().meets(row_below(mover))
    prove is_held_up(mover, now)
  }
}

pub proof fn step_leaves_in_place(
  train: Train,
  mover: Train,
  was: [Train],
  now: [Train],
  event: Event?,
) {
  require is_step(mover, was, now, event) and not train.patch().meets(mover.patch())
  require stays_put(train, was)

  claim stays_put(train, now)

  if was.first_where(whole => is_part_of(train, whole)) is some(holder) {
    prove holder != mover
    if event is some(:joined(behind, ahead))
        and holder == ahead
        and now.first_where(whole => is_joined(behind, ahead, whole)) is some(whole) {
      join_keeps_parts(train, behind, ahead, whole)
    } else {
      prove now.has(holder)
    }
  }
}

proof fn step_leaves_held_up(
  train: Train,
  mover: Train,
  was: [Train],
  now: [Train],
  event: Event?,
) {
  require is_step(mover, was, now, event) and not train.patch().meets(mover.patch())
  require mover.patch().bottom <= train.patch().bottom and is_held_up(train, was)

  claim is_held_up(train, now)
}

pub proof fn step_leaves_rolled(
  train: Train,
  mover: Train,
  was: [Train],
  now: [Train],
  events: [Event],
  event: Event?,
) {
  require is_step(mover, was, now, event) and not train.patch().meets(mover.patch())
  require mover.patch().bottom <= train.patch().bottom and has_rolled(train, was, events)

  claim has_rolled(train, now, events + events_of(event))

  if is_on_bank(train) {
    prove any news in events + events_of(event) { is_exit(train, news) }
  } else if was.first_where(moved => is_shifted(train, :south, moved)) is some(moved) {
    prove now.has(moved)
  } else {
    step_leaves_in_place(train, mover, was, now, event)
    step_leaves_held_up(train, mover, was, now, event)
  }
}
