// Asks the machines that the user has named as leaving who they are.
import ./contact { Address, Contact }
import ./id { Id }
import ./leavers { NamedLeavers }
import ./questions

// `words` are the option and the URL, as the user typed them.
pub data Machine { words: Text, address: Address }

pub type Refusal = silent(Machine) | contradicts(Machine, answered: Id, expected: Id)

pub fn Refusal.explain(self) -> Text {
  match self {
    :silent(machine) => "{machine.words} didn't answer"
    :contradicts(machine, answered, expected) =>
      "{machine.words} answered as {answered}, but your peer was named as {expected}"
  }
}

// `own` has the addresses of the user's own peer, and `others` those of any other leavers.
pub fn identify(given_id: Id?, own: [Machine], others: [Machine]) -> NamedLeavers {
  require given_id is not none or not own.is_empty()

  // It only goes on if our peer has answered at each address, as the identifier that we'll use.
  claim if succeeds { given_id is none or given_id == result.own_id }
  claim if succeeds {
    every machine in own {
      result.machines.has(Contact { id: result.own_id, address: machine.address })
    }
  }

  // Every other machine has answered too, and none is left out.
  claim if succeeds {
    every machine in others {
      any leaver in result.machines { leaver.address == machine.address }
    }
  }

  claim if succeeds { have_answered(result.machines) }

  var own_id = given_id, named = List<Contact>()
  for machine in own {
    answered = meet(machine, edit named)
    if own_id is some(expected) and answered != expected {
      fail Refusal.contradicts(machine, answered, expected)
    }

    own_id = answered
  }

  for machine in others { _ = meet(machine, edit named) }
  NamedLeavers {
    own_id: own_id else panic("it was given, or a machine has answered"),
    machines: named,
  }
}

pub spec fn have_answered(named: [Contact]) -> Bool {
  every leaver in named {
    questions.ask_identity(leaver.address, _) returned some(leaver.id)
  }
}

// Adds the machine to those that are named, and returns who it is. No address is asked twice.
fn meet(machine: Machine, edit named: List<Contact>) -> Id {
  if named.first_where(leaver => leaver.address == machine.address) is some(met) { return met.id }
  id = questions.ask_identity(machine.address) else fail Refusal.silent(machine)
  named.push(Contact { id, address: machine.address })
  id
}
