// Finds out who is at some addresses now. There are two ways, which differ in what they make of
// silence.
import tasks
import ./contact { Address, Contact }
import ./leavers { Leaving }
import ./policy { Policy }
import ./questions

// This is for peers that we rely on. One that doesn't answer is noted as silent, and an address
// that has been given up on isn't asked again. Any question would do, so this asks the smallest.
pub fn call_roll(addresses: Set<Address>, policy: Policy) {
  claim every address in addresses { questions.ask_nearest(address, _, _) returned _ }

  _ = tasks.map(
    addresses.keys(),
    max_tasks: policy.jobs,
    address => questions.ask_nearest(address, policy.named_leavers.own_id, 1),
  )
}

// This is for leavers. One may have restarted under a new identifier, and become a holder at
// another address, so it's asked even if it has been given up on. It's also free to have stopped,
// so its silence isn't noted.
pub fn identify_leavers(addresses: Set<Address>, policy: Policy) {
  claim every address in addresses { identify_leaver(address) returned _ }

  _ = tasks.map(addresses.keys(), max_tasks: policy.jobs, address => identify_leaver(address))
}

fn identify_leaver(address: Address) {
  claim last questions.ask_identity(address, _) returned answer
    and if answer is some(id) { Leaving.recognize(Contact { id, address }) called }

  id = questions.ask_identity(address, questions.attempts_if_met) else return
  Leaving.recognize(Contact { id, address })
}
