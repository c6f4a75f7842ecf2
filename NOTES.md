# Notes

## Open questions

None. Those in REVIEWS.md are settled, as README.md and the rules below say.

## Rules that must always hold

1. I'm never told that leaving is safe until every file that I hold has been confirmed by the
   required number of peers.
2. No peer counts twice for a file, and my own machine doesn't count at all.
3. A peer that was only mentioned by another never counts as alive.
4. Each file goes to the nearest living peers that will take it, by exact XOR distance. Only one
   that joins during the run may be missed.
5. A lookup ends, however the peers refer to each other.
6. My own files are never changed or removed.
7. No machine that I name as leaving is sent a file or counts as a copy, by its named address or by
   an identifier that it's known to have. Nor does it count, at any address, under the identifier
   that it has at its named address after the last upload.
8. If a machine that I name doesn't answer at the start, or contradicts `--id`, nothing is uploaded
   and I'm never told that leaving is safe.
9. A run never sends more than `--max-upload`, or faster than `--rate`, and starts no upload after
   `--stop-after`.
10. However a limit cuts the work short, I'm only told that leaving is safe if every file has its
    confirmed copies.
11. The record names just the holders that the report names.
12. The record's FILE is never half written. A run that's refused, or that I stop before its report,
    leaves it as it was.
13. A second address never gets a peer more uploads.

## Other rules

- Every regular file in the folder and below it is handed over, including hidden ones. Files with
  the same bytes are handed over once.
- A link, a pipe, or a file or subfolder that can't be read makes leaving unsafe. So does a file that
  appears or changes during the run, going by its size, inode, modification time and status-change
  time. So a change of its permissions, owner or links counts too, and reading it doesn't.
- A file that's removed during the run is still safe if it gets its copies. An upload that's under
  way goes on.
- A folder with no files is safe to leave, and only the machines named as leaving are called.
- If `--self` is repeated, each address is asked, and the run is refused unless they all give the
  same identifier.
- The warning that no peer answered as `--id` only follows a report, and only if the folder had a
  file that could be sent.
- A peer that joins during the run is only used if the run happens to hear of it, and then for the
  files that haven't been started. It isn't looked for.
- A copy on a farther peer doesn't save a nearer one from being sent the file. With a limit, it
  counts all the same if it's found, and the nearer one is sent the file last of all, if the limits
  allow.
- An address that has never answered is tried twice, and one that has is tried five times in a row.
  After that it's silent for the rest of the run, and its copies don't count, even if it's back by
  the end. An error, a redirect or a senseless answer counts as silence, even if it's about just one
  file. So does a question that times out behind one of our own uploads.
- A peer is who it says it is, whatever a referral called it. A malformed or repeated referral is
  skipped, and the peer is asked for more to make up the number, up to 5,120 entries.
- An address that has answered as `--id` is a named machine for the rest of the run, just as if
  `--self` had given it.
- Once a named machine has answered under a new identifier, or at another address, that's left out
  too, wherever it turns up. Lookups start from every named machine.
- After each round's last upload, every address of a named machine is asked who it is, with five
  tries, even if it was silent. A holder with that identifier is replaced, and the report says that
  it went silent. The answer, or the lack of one, changes nothing else.
- Calls wait their turn if the limit on open files leaves no room for more, whatever `--jobs`,
  `--parallel` and `--copies` say. A limit that leaves room for none is refused, with exit code 2.
- An upload that breaks off, or gets a 408, a 429 or a 5xx other than 507, is tried three times,
  with no pause between the tries, whatever `Retry-After` says.
- An upload may stall for twelve times `--timeout` plus four minutes, which also goes for the wait
  for its answer. In all, it may take twelve times `--timeout` plus a second for each KiB. Waiting
  for `--rate` counts toward neither, but no upload lasts over a year, since the HTTP client needs
  some limit.
- A peer that had no room for a file is only sent smaller ones afterward.
- A peer isn't sent a file if it has stalled for good on three that were at most twice as large.
  The report says that it refused.
- Nor is a peer that has accepted no upload in this run, once three such files have each failed all
  three tries there. Only a broken connection or a status from 500 to 599, apart from 503 and 507,
  is a failure. The report says that it refused, and the copies that it has still count. An upload
  was accepted if it got a 2xx, or if the peer then confirmed the file.
- What a peer did at one address holds at all of them: being full, losing a file, refusing, stalling,
  failing and its three tries. A file's line counts it once, by what came of it last.
- Silence belongs to the address, and so does another peer's answering there. The peer can then be
  used at another address, with the tries that it has left.
- A holder that has gone silent by the end is replaced, and so is one at whose address another
  identifier answers. The newcomer is a peer like any other. A holder that no longer has the file is
  replaced too, and isn't sent it again in that run. Files are placed three times at most.
- A file is only placed again if it has lost a holder. One that ended short, say because a peer
  restarted or moved before it could confirm, gets no second look in that run.
- A nearly full network gets the right answer, however slowly. Each file that's short of copies asks
  every full peer whether it has the file already.
- Never asking an address twice ends a circle of referrals, but not a chain of ever new addresses.
  `--max-peers` ends that, and also bounds how far a lookup widens past full or dead peers. A lookup
  that it cuts short places nothing, since the peers found so far may be the wrong ones.
- A SIZE's unit is spelled exactly, with no space before it. One of 2^63 bytes or more is refused.
- With a limit, copies are looked for `--parallel` peers at a time. If `--max-peers` keeps a lookup
  from reaching 20 living peers, those that it did reach are asked.
- Within a round, a file's first upload waits for those of the files before it to start, whatever
  `--jobs` says. A retry, or an upload to the next peer, doesn't.
- A file that has changed or gone before its upload starts isn't charged.
- An upload that `--stop-after` breaks off still counts if its peer then confirms the file.
- Uploads share `--rate` evenly. After a pause, half a second's worth may go out at once.
- With `--rate` and `--stop-after`, an upload that fits in the time left alone, but not beside those
  under way, waits for them. It's then judged by the time that's left.
- If the record's FILE is a link, the file that it leads to is checked and saved, and the link
  stays. A FILE that can't be looked up, or that ends in a slash, is a wrong option.
- The record's FILE can't be inside FOLDER, even through a link. Replacing a file there would break
  rule 6, and a new one would break rule 1.
- The record is saved after the report is printed, and even if that printing fails.
