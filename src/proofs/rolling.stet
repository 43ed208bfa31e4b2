// Why rolling the trains one at a time, lowest first, is right: a train's step settles what becomes
// of it, and the later steps, of trains that are no lower, don't undo that.
part of rules

pub spec fn events_of(event: Event?) -> [Event] {
  if event is some(news) { [news] } else { [] }
}

pub spec fn are_apart(group: [Train]) -> Bool {
  every one in group {
    every other in group { one == other or not one.patch().meets(other.patch()) }
  }
}

pub proof fn step_settles_mover(
  mover: Train,
  was: [Train],
  now: [Train],
  events: [Event],
  event: Event?,
) {
  require is_step(mover, was, now, event) and was.has(mover) and are_apart(now)

  claim has_rolled(mover, now, events + events_of(event))
}

pub proof fn step_leaves_in_place(
  train: Train,
  mover: Train,
  was: [Train],
  now: [Train],
  event: Event?,
) {
  require is_step(mover, was, now, event) and not train.patch().meets(mover.patch())
  require stays_put(train, was)

  claim stays_put(train, now)
}

pub proof fn step_leaves_rolled(
  train: Train,
  mover: Train,
  was: [Train],
  now: [Train],
  events: [Event],
  event: Event?,
) {
  require is_step(mover, was, now, event) and not train.patch().meets(mover.patch())
  require mover.patch().bottom <= train.patch().bottom and has_rolled(train, was, events)

  claim has_rolled(train, now, events + events_of(event))
}
