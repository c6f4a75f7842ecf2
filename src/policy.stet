// The user's choices for a run.
import ./leavers { NamedLeavers }
import ./limits { Limits }

pub type Count = Int where it >= 1

pub data Policy {
  named_leavers: NamedLeavers,
  copies: Count,
  parallel: Count,   // The questions that one lookup has open at a time. This is Kademlia's alpha.
  jobs: Count,       // The files that are worked on at a time.
  max_peers: Count,  // The most peers that one lookup asks.
  limits: Limits = Limits {},
}
