// Why the attendants can wheel in their trains one after the other, and no train is left out.
part of rules

pub proof fn both_wheel_in(group: [Train]) {
  claim group
      .filter(train => not is_wheeled_by(train, :you))
      .filter(train => not is_wheeled_by(train, :computer))
    == group.filter(train => not is_wheeled_in(train))
}

pub proof fn every_train_leaves(group: [Train], events: [Event]) {
  require are_closing_exits(closing_order(group), events)

  claim every train in group {
    any event in events { is_closing_exit(train, event) }
  }

  prove every train in group { closing_order(group).has(train) }
}
