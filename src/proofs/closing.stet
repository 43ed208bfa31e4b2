// Why the attendants can wheel in their trains one after the other, and no train is left out.
part of lots

proof fn both_wheel_in(group: [Train]) {
  claim group
      .filter(train => not rules.is_wheeled_by(train, :you))
      .filter(train => not rules.is_wheeled_by(train, :computer))
    == group.filter(train => not rules.is_wheeled_in(train))
}

proof fn every_train_leaves(group: [Train], events: [Event]) {
  require rules.are_closing_exits(rules.closing_order(group), events)

  claim every train in group {
    any event in events { rules.is_closing_exit(train, event) }
  }

  prove every train in group { rules.closing_order(group).has(train) }
}
