// Runs a whole hand-over on the fake network, for the tests of what's written about it.
import ./contact { Address }
import ./handover { Outcome }
import ./inventory { Holding, Inventory }
import ./policy { Policy }
import ./record
import ./report
import ./samples { address_of, id_of, parcel_for, usual_policy }

pub data SampleRun { stock: Inventory, outcome: Outcome, policy: Policy }

// `holdings` are what the folder has, by name.
pub fn run_on(
  holdings: [(Text, Holding)],
  policy: Policy = usual_policy,
  seeds: [Address] = [address_of(1)],
) -> SampleRun {
  stock = Map.of_pairs(holdings)
  outcome = handover.hand_over(inventory.parcels_in(stock), seeds, policy)
  SampleRun { stock, outcome, policy }
}

pub fn SampleRun.report(self) -> Text { report.write_up(@stock, @outcome, @policy) }

pub fn SampleRun.record(self) -> Text { record.write_up(@stock, @outcome, @policy) }

pub fn file_holding(key: Int, size: Size = 10) -> Holding { :file(parcel_for(id_of(key), size)) }
