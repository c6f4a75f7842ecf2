// Keeps all of a run's uploads within the user's limits. They share one `Meter`.
import ./limits { Limit, Limits }
import ./network { Upload }
import ./tally { Content }

pub shared port Meter = Ledger { charge, bytes_charged }

pub type Ledger { limits: Limits, charged: Int = 0 }
  claim if @limits.max_upload is some(most) { @charged <= most.bytes }

pub fn Ledger.new(limits: Limits) -> Ledger {
  claim result.limits == limits and result.charged == 0

  Ledger { limits }
}

fn Ledger.bytes_charged(self) -> Int { @charged }

// Charges for an upload that starts now, or else returns the limit that forbids it.
fn Ledger.charge(edit self, content: Content) -> Limit? {
  claim @charged == old @charged + if result is none { content.size } else { 0 }
  claim (result == :max_upload)
    == (@limits.max_upload is some(most) and old @charged + content.size > most.bytes)

  if @limits.max_upload is some(most) and content.size > most.bytes - @charged {
    return :max_upload
  }

  @charged += content.size
  none
}

// Makes one upload by calling `send`, if the limits allow it.
pub fn upload<E>(content: Content, send: fn() -> Upload fails E) -> Upload {
  if Meter.charge(content) is some(limit) { return :held_back(limit) }
  send()
}
