// Random panels and actions, weighted so that a long job fills its feeders and frees them again.
import random
import ./compare { Action, Amend, Choice, Edit, Move, NewBreaker, NewPanel, Removal, Scale }
import ./model { Layout, Person }

fn random_person(edit rng: random.Rng) -> Person { Person.all[rng.below(Person.all.size)] }

// Most panels have all three phases, so that most can feed one another.
fn random_layout(edit rng: random.Rng) -> Layout {
  Layout.all[rng.below(if rng.below(2) == 0 { Layout.all.size } else { 4 })]
}

pub fn random_panel(edit rng: random.Rng) -> NewPanel {
  upstream: Choice? = if rng.below(8) == 0 { none } else { Choice(rng.below(100)) }
  NewPanel {
    by: random_person(edit rng),
    upstream,
    capacity: rng.below(7),
    layout: random_layout(edit rng),
  }
}

fn random_breaker(edit rng: random.Rng) -> NewBreaker {
  NewBreaker {
    first: 1 + rng.below(9),
    poles: 1 + rng.below(3),
    load: rng.below(7),
    is_continuous: rng.below(2) == 0,
  }
}

fn random_edit(edit rng: random.Rng) -> Edit {
  by = random_person(edit rng)
  var change = Edit { by, panel: rng.below(100), capacity: none, layout: none, breakers: none }
  if rng.below(2) == 0 { change.capacity = Scale(rng.below(7)) }
  if rng.below(3) == 0 { change.layout = random_layout(edit rng) }
  if change.layout is not none and rng.below(2) == 0 { return change }

  change.breakers = List.filled_by(rng.below(4), _ => random_breaker(edit rng))
  change
}

fn random_removal(edit rng: random.Rng) -> Removal {
  if rng.below(6) == 0 { :slot(1 + rng.below(12)) } else { :used(rng.below(100)) }
}

fn random_amendment(edit rng: random.Rng) -> Amend {
  Amend {
    by: random_person(edit rng),
    panel: rng.below(100),
    remove: List.filled_by(rng.below(3), _ => random_removal(edit rng)),
    add: List.filled_by(rng.below(3), _ => random_breaker(edit rng)),
  }
}

fn random_move(edit rng: random.Rng) -> Move {
  upstream: Choice? = if rng.below(8) == 0 { none } else { Choice(rng.below(100)) }
  Move { panel: rng.below(100), upstream }
}

pub fn random_action(edit rng: random.Rng) -> Action {
  match rng.below(70) {
    0 | 1 => :add(random_panel(edit rng))
    2 => :retire(rng.below(100))
    3 => :send_back(rng.below(100))
    4 => :withdraw(rng.below(100))
    5..=25 => :approve(rng.below(100))
    26..=41 => :amend(random_amendment(edit rng))
    42..=47 => :move(random_move(edit rng))
    else => :write(random_edit(edit rng))
  }
}
