# Notes

## Open questions

- **Which network is it?** SPEC.md names no protocol, so the program defines a small one over HTTP,
  which README.md gives. A real network would need another provider of the port `Network`.
- **Can a peer be believed?** We take a peer's word for its own identifier and for what it holds.
  One machine that answers at several addresses, under several identifiers, counts as several peers.
- **What if two volunteers leave at once?** Each may count the other as a holder. The protocol
  expects a peer that is leaving to stop confirming files, and this command can't make it do so.

## Rules that must always hold

1. I'm never told that leaving is safe until every file that I hold has been confirmed by the
   required number of peers.
2. No peer counts twice for a file, and my own machine doesn't count at all.
3. A peer that was only mentioned by another never counts as alive.
4. Each file goes to the nearest living peers that will take it, by exact XOR distance.
5. A lookup ends, however the peers refer to each other.
6. My own files are never changed or removed.
