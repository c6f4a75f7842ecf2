// Decides whether leaving is safe, and says why.
import printf
import ./contact { Contact }
import ./handover { Outcome }
import ./id { Id }
import ./inventory { Holding, Inventory, parcels_in }
import ./placement { Obstacle, Placement }
import ./policy { Policy }
import ./tally { Tally }

pub fn is_safe_to_leave(inventory: Inventory, outcome: Outcome, policy: Policy) -> Bool {
  // Nothing in the folder is passed over, and each tally is for that file and these leavers.
  claim result == every _, holding in inventory {
    holding is :file(parcel)
      and outcome.placements.get(parcel.content.key) is some(placement)
      and placement.tally.content == parcel.content
      and placement.tally.named_leavers.value == policy.named_leavers
      and placement.tally.holders.size >= policy.copies
  }

  inventory.all((_, holding) => is_safe(holding, outcome, policy))
}

fn is_safe(holding: Holding, outcome: Outcome, policy: Policy) -> Bool {
  :file(parcel) = holding else return false
  placement = outcome.placements.get(parcel.content.key) else return false
  tally = placement.tally
  tally.content == parcel.content
    and tally.named_leavers.value == policy.named_leavers
    and tally.holders.size >= policy.copies
}

// The order of the report's lines: by name, with the files that aren't safe last.
pub fn names_in_order(inventory: Inventory, outcome: Outcome, policy: Policy) -> List<Text> {
  claim result.size == inventory.size and every name, _ in inventory { result.has(name) }

  var safe_names = List<Text>(), unsafe_names = List<Text>()
  for name in inventory.keys().sorted() {
    if is_safe(inventory[name], outcome, policy) {
      safe_names.push(name)
    } else {
      unsafe_names.push(name)
    }
  }

  safe_names + unsafe_names
}

// It has no tab or line break, whatever the file is called.
pub fn shown_name(name: Str) -> Text {
  claim every byte in result.bytes { byte != '\t' and byte != '\n' and byte != '\r' }

  printf.replace_control_chars(name)
}

// The holders that a file's line names, in its order.
pub fn named_holders(tally: Tally, policy: Policy) -> List<Contact> {
  // Nobody is sent to ask a peer that didn't confirm the file, or a machine that has left.
  claim every named in result {
    tally.holders.has(named) and not tally.named_leavers.has(named)
  }

  claim result.size >= min(tally.holders.size, tally.required)

  if policy.limits.has_any() { tally.nearest_holders() } else { tally.holders }
}

// A line for each file, and then the verdict.
pub fn write_up(inventory: Inventory, outcome: Outcome, policy: Policy) -> Text {
  lines = names_in_order(inventory, outcome, policy).map(name => {
    holding = inventory[name]
    status = if is_safe(holding, outcome, policy) { "safe      " } else { "NOT SAFE  " }
    "{status}{shown_name(name)}: {describe(holding, outcome, policy)}\n"
  })

  files = inventory.size.with_noun("file")
  verdict = if not is_safe_to_leave(inventory, outcome, policy) {
    at_risk = inventory.count((_, holding) => not is_safe(holding, outcome, policy))
    "NOT SAFE to leave: {at_risk.with_commas()} of {files} could be lost."
  } else if inventory.is_empty() {
    "Safe to leave: the folder holds no files."
  } else {
    "Safe to leave: {files}, each confirmed by {policy.copies.with_noun("other peer")}."
  }

  totals = if policy.limits.has_any() { describe_totals(inventory, outcome) } else { "" }
  "{lines.join("")}{describe_network(outcome)}{totals}{verdict}\n"
}

fn describe(holding: Holding, outcome: Outcome, policy: Policy) -> Text {
  match holding {
    :file(parcel) => describe_placement(outcome.placements[parcel.content.key], policy)
    :not_a_file => "isn't a regular file"
    :unreadable(reason) => "can't be read ({reason})"
    :changed => "appeared or changed during the run"
  }
}

fn describe_placement(placement: Placement, policy: Policy) -> Text {
  tally = placement.tally
  holders = named_holders(tally, policy)
  var text = "{holders.size} of {tally.required.with_noun("copy", "copies")}"
  if not holders.is_empty() {
    text += " on {holders.map(holder => abbreviated(holder.id)).join(" ")}"
  }

  responses = placement.histories.filter_map((_, history) => history.latest)
  counts = [
    (responses.count(response => response is :confirmed(:sent)), "sent"),
    (responses.count(response => response is :full), "full"),
    (responses.count(response => response is :refused | :absent(:replaced)), "refused"),
    (responses.count(response => response is :absent(:silent)), "went silent"),
    (responses.count(response => response is :lost_it), "lost it"),
  ]
  for (count, word) in counts {
    if count > 0 { text += ", {count} {word}" }
  }

  if not tally.is_safe() and placement.obstacle is some(obstacle) {
    text += "; {explain(obstacle)}"
  }

  if not tally.is_safe() and placement.held_back_by is some(limit) {
    text += "; held back by {limit.option}"
  }

  text
}

table explain(obstacle: Obstacle) -> Str {
  :too_many_peers => "the search was stopped by --max-peers"
  :unreadable     => "it changed or couldn't be read"
}

fn abbreviated(id: Id) -> Text { "{id}".first_bytes(8) }

fn describe_network(outcome: Outcome) -> Text {
  if outcome.placements.is_empty() { return "" }
  answered = "{outcome.living_peers.with_noun("other peer")} answered"
  if outcome.silent_addresses == 0 { return "{answered}.\n" }

  // An address that we may not call looks just like one that's silent.
  silent = outcome.silent_addresses.with_noun("address", "addresses")
  "{answered}, and {silent} didn't. (Private addresses are only tried if --allow lists them.)\n"
}

// A file that has changed has no count of copies, and adds nothing to what's still to send.
fn describe_totals(inventory: Inventory, outcome: Outcome) -> Text {
  keys = parcels_in(inventory).map(parcel => parcel.content.key)
  lone_files = keys.count(key => outcome.placements[key].tally.holders.is_empty())

  var to_send: i128 = 0
  for key in Set.of(keys) {
    tally = outcome.placements[key].tally
    if not tally.is_safe() {
      to_send += i128(tally.content.size) * (tally.required - tally.holders.size)
    }
  }

  "Bytes sent: {outcome.bytes_charged.with_commas()}. "
    + "Bytes still to send: {"{to_send}".with_commas()}. "
    + "Files with no other copy: {lone_files.with_commas()}.\n"
}
