// The record of where each file went, which --record saves. It has a line for each of the report's.
import ./handover { Outcome }
import ./inventory { Holding, Inventory }
import ./policy { Policy }
import ./report

pub fn write_up(inventory: Inventory, outcome: Outcome, policy: Policy) -> Text {
  report.names_in_order(inventory, outcome, policy)
    .map(name => "{describe(inventory[name], outcome, policy)}\t{report.shown_name(name)}\n")
    .join("")
}

// The key, the size and the holders' URLs.
fn describe(holding: Holding, outcome: Outcome, policy: Policy) -> Text {
  :file(parcel) = holding else return "-\t-\t-"
  holders = report.named_holders(outcome.placements[parcel.content.key].tally, policy)
  urls = if holders.is_empty() {
    "-"
  } else {
    holders.map(holder => holder.address.origin).join(" ")
  }

  "{parcel.content.key}\t{parcel.content.size}\t{urls}"
}
