// Why rolling the trains one at a time, lowest first, is right: a train's step settles what becomes
// of it, and the later steps, of trains that are no lower, don't undo that.
part of lots

spec fn events_of(event: Event?) -> [Event] {
  if event is some(news) { [news] } else { [] }
}

spec fn are_apart(group: [Train]) -> Bool {
  every one in group {
    every other in group { one == other or not one.patch().meets(other.patch()) }
  }
}

spec fn is_lowest_first(queue: [Train]) -> Bool {
  every one in 0..queue.size {
    every other in one..queue.size { queue[one].patch().bottom >= queue[other].patch().bottom }
  }
}

// Whether the queue has each unattended train once, none comes before a lower one, and it leaves
// out no train that the roll pays for.
spec fn is_queue_of(loose: [Train], queue: [Train]) -> Bool {
  (every train in queue { loose.has(train) and not train.is_held })
    and (every train in loose { train.is_held or queue.has(train) })
    and (every one in 0..queue.size {
      every other in 0..queue.size {
        one == other or not queue[one].patch().meets(queue[other].patch())
      }
    })
    and is_lowest_first(queue)
    and every player: Player {
      queue.sum(train => rules.pay_from_roll(train, player))
        == loose.sum(train => rules.pay_from_roll(train, player))
    }
}

// Whether the claims of `Lot.roll` hold of the first so many trains in the queue, and the trains
// that wait are where they were.
spec fn is_rolled_up_to(done: Int, queue: [Train], start: Lot, now: Lot, events: [Event]) -> Bool {
  0 <= done <= queue.size
    and (every train in now.loose { not train.is_held or start.loose.has(train) })
    and (every later in done..queue.size { now.loose.has(queue[later]) })
    and (every earlier in 0..done { rules.has_rolled(queue[earlier], now.loose, events) })
    and (every train in start.loose {
      not train.is_held or rules.has_stayed(train, now.loose, events)
    })
    and (every train in now.loose { rules.is_accounted_for(train, start.loose, events) })
    and (every event in events {
      any train in start.loose { not train.is_held and rules.is_caused_by(train, event) }
    })
    and rules.is_announced(start, now, events)
    and every player: Player {
      rules.money(now, player)
        == rules.money(start, player)
          + queue[..done].sum(train => rules.pay_from_roll(train, player))
    }
}

// What rolling one train does, while the others stand still.
spec fn is_step(train: Train, was: [Train], now: [Train], event: Event?) -> Bool {
  match event {
    some(:joined(behind, ahead)) => not rules.is_on_bank(train)
      and rules.is_caused_by(train, :joined(behind, ahead))
      and rules.is_join(was, behind, ahead, now)
    some(exit) => rules.is_caused_by(train, exit)
      and (every other in was { other == train or now.has(other) })
      and every other in now { was.has(other) }
    none => not rules.is_on_bank(train)
      and ((now == was and rules.is_held_up(train, was))
        or ((any moved in now { rules.is_shifted(train, :south, moved) })
          and (every other in was { other == train or now.has(other) })
          and every other in now { was.has(other) or rules.is_shifted(train, :south, other) }))
  }
}

proof fn sorting_makes_queue(lot: Lot, queue: [Train]) {
  require is_permutation(queue, lot.loose.filter(train => not train.is_held))
  require is_lowest_first(queue)

  claim is_queue_of(lot.loose, queue)

  prove every train in queue { lot.loose.has(train) and not train.is_held }
  prove every train in lot.loose { train.is_held or queue.has(train) }
  prove every one in 0..queue.size {
    every other in 0..queue.size {
      one == other or not queue[one].patch().meets(queue[other].patch())
    }
  }

  prove every player: Player {
    queue.sum(train => rules.pay_from_roll(train, player))
      == lot.loose.sum(train => rules.pay_from_roll(train, player))
  }
}

proof fn step_rolls_one_more(
  done: Int,
  queue: [Train],
  start: Lot,
  was: Lot,
  now: Lot,
  events: [Event],
  event: Event?,
) {
  require 0 <= done < queue.size and is_queue_of(start.loose, queue)
  require is_rolled_up_to(done, queue, start, was, events)
  require every train in now.loose { not train.is_held or was.loose.has(train) }
  require is_step(queue[done], was.loose, now.loose, event)
  require rules.is_announced(was, now, events_of(event))
  require every player: Player {
    rules.money(now, player) == rules.money(was, player) + rules.pay_from_roll(queue[done], player)
  }

  claim is_rolled_up_to(done + 1, queue, start, now, events + events_of(event))

  spec mover = queue[done]
  spec news = events + events_of(event)
  step_settles_mover(mover, was.loose, now.loose, events, event)
  prove every earlier in 0..done { rules.has_rolled(queue[earlier], now.loose, news) } by {
    step_leaves_rolled(queue[earlier], mover, was.loose, now.loose, events, event)
  }

  prove every train in start.loose {
    if train.is_held { rules.stays_put(train, now.loose) }
  } by {
    step_leaves_in_place(train, mover, was.loose, now.loose, event)
  }

  prove every later in done + 1..queue.size { now.loose.has(queue[later]) }
  prove every train in start.loose {
    not train.is_held or rules.has_stayed(train, now.loose, news)
  }

  prove every train in now.loose { rules.is_accounted_for(train, start.loose, news) }
  prove every caused in news {
    any train in start.loose { not train.is_held and rules.is_caused_by(train, caused) }
  }

  prove rules.is_announced(start, now, news)
}

proof fn step_settles_mover(
  mover: Train,
  was: [Train],
  now: [Train],
  events: [Event],
  event: Event?,
) {
  require is_step(mover, was, now, event) and was.has(mover) and are_apart(now)

  claim rules.has_rolled(mover, now, events + events_of(event))
}

proof fn step_leaves_in_place(
  train: Train,
  mover: Train,
  was: [Train],
  now: [Train],
  event: Event?,
) {
  require is_step(mover, was, now, event) and not train.patch().meets(mover.patch())
  require rules.stays_put(train, was)

  claim rules.stays_put(train, now)
}

proof fn step_leaves_rolled(
  train: Train,
  mover: Train,
  was: [Train],
  now: [Train],
  events: [Event],
  event: Event?,
) {
  require is_step(mover, was, now, event) and not train.patch().meets(mover.patch())
  require mover.patch().bottom <= train.patch().bottom and rules.has_rolled(train, was, events)

  claim rules.has_rolled(train, now, events + events_of(event))
}
