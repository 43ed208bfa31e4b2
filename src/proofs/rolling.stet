// Why rolling the trains one at a time, lowest first, is right: a train's step settles what becomes
// of it, and the later steps, of trains that are no lower, don't undo that.
part of lots

spec fn events_of(event: Event?) -> [Event] {
  if event is some(news) { [news] } else { [] }
}

spec fn are_apart(group: [Train]) -> Bool {
  every one in group {
    every other in group { one == other or not one.patch().meets(other.patch()) }
  }
}

// What rolling one train does, while the others stand still.
spec fn is_step(train: Train, was: [Train], now: [Train], event: Event?) -> Bool {
  match event {
    some(:joined(behind, ahead)) => not rules.is_on_bank(train)
      and rules.is_caused_by(train, :joined(behind, ahead))
      and rules.is_join(was, behind, ahead, now)
    some(exit) => rules.is_caused_by(train, exit)
      and (every other in was { other == train or now.has(other) })
      and every other in now { was.has(other) }
    none => not rules.is_on_bank(train)
      and ((now == was and rules.is_held_up(train, was))
        or ((any moved in now { rules.is_shifted(train, :south, moved) })
          and (every other in was { other == train or now.has(other) })
          and every other in now { was.has(other) or rules.is_shifted(train, :south, other) }))
  }
}

proof fn step_settles_mover(
  mover: Train,
  was: [Train],
  now: [Train],
  events: [Event],
  event: Event?,
) {
  require is_step(mover, was, now, event) and was.has(mover) and are_apart(now)

  claim rules.has_rolled(mover, now, events + events_of(event))
}

proof fn step_leaves_in_place(
  train: Train,
  mover: Train,
  was: [Train],
  now: [Train],
  event: Event?,
) {
  require is_step(mover, was, now, event) and not train.patch().meets(mover.patch())
  require rules.stays_put(train, was)

  claim rules.stays_put(train, now)
}

proof fn step_leaves_rolled(
  train: Train,
  mover: Train,
  was: [Train],
  now: [Train],
  events: [Event],
  event: Event?,
) {
  require is_step(mover, was, now, event) and not train.patch().meets(mover.patch())
  require mover.patch().bottom <= train.patch().bottom and rules.has_rolled(train, was, events)

  claim rules.has_rolled(train, now, events + events_of(event))
}
