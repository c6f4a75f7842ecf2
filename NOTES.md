# Notes

## Rules that must always hold

1. I'm never told that leaving is safe until every file that I hold has been confirmed by the
   required number of peers, however a limit cuts the work short.
2. No peer counts twice for a file, and a machine that's leaving doesn't count at all. Neither my
   own nor any that I name is sent a file or counts as a copy, by its named address or by an
   identifier that it's known to have. Nor does it count, at any address, under the identifier that
   it has at its named address after the last upload.
3. A peer that was only mentioned by another never counts as alive.
4. Each file goes to the nearest living peers that will take it, by exact XOR distance. Only one
   that joins during the run may be missed.
5. A lookup ends, however the peers refer to each other.
6. My own files are never changed or removed.
7. If a machine that I name doesn't answer at the start, or contradicts `--id`, nothing is uploaded
   and I'm never told that leaving is safe.
8. A run never sends more than `--max-upload`, or faster than `--rate`, and starts no upload after
   `--stop-after`.
9. The record names just the holders that the report names.
10. The record's FILE is never half written. A run that's refused, or that I stop before its report,
    leaves it as it was.
11. A second address never gets a peer more uploads. What it did at one address holds at all of
    them: being full, losing a file, refusing, stalling, failing and its three tries.

## Other rules

### Files

- Every regular file in the folder and below it is handed over, including hidden ones. Files with
  the same bytes are handed over once.
- A link, a pipe, or a file or subfolder that can't be read makes leaving unsafe. So does a file
  that appears or changes during the run. Reading a file doesn't change it.
- A file that's removed during the run is still safe if it gets its copies. An upload that's under
  way goes on.
- A folder with no files is safe to leave, and only the machines named as leaving are called.

### Machines that are leaving

- Each is asked who it is before the folder is read. It may give referrals.
- If `--self` is repeated, each address is asked, and the run is refused unless they all give the
  same identifier.
- An address that has answered as `--id` is a named machine for the rest of the run, just as if
  `--self` had given it.
- The warning that no peer answered as `--id` only follows a report, and only if the folder had a
  file that could be sent.
- Once a named machine has answered under a new identifier, or at another address, that's left out
  too, wherever it turns up. Until then it may be sent a file there, which then goes to another peer
  too.
- After each round's last upload, every address of a named machine is asked who it is, with five
  tries, even if it was silent. A holder with that identifier is replaced, and the report says that
  it went silent. The answer, or the lack of one, changes nothing else.

### Questions and lookups

- An address that has never answered is tried twice, and one that has is tried five times in a row.
  After that it's silent for the rest of the run, and its copies don't count, even if it's back by
  the end. An error, a redirect or a senseless answer counts as silence, even if it's about just one
  file. So does a question that times out behind one of our own uploads.
- Silence belongs to the address, and so does another peer's answering there. The peer can then be
  used at another address, with the tries that it has left.
- A peer is who it says it is, whatever a referral called it. A malformed or repeated referral is
  skipped, and the peer is asked for more to make up the number, up to 5,120 entries.
- Lookups start from every named machine, as well as from each `--peer`.
- A lookup keeps the 20 nearest peers that it has heard of. If too few of them take the file, it
  looks twice as wide. A file whose key begins like that of a finished lookup needs none of its own,
  as long as enough of those peers take it and no new one has turned up.
- `--max-peers` also bounds how far a lookup widens past full or dead peers. A lookup that it cuts
  short places nothing, since the peers found so far may be the wrong ones.
- If the run hears of a peer that has just joined, it's used for the files that haven't been
  started.
- Calls wait their turn if the limit on open files leaves no room for more, whatever `--jobs`,
  `--parallel` and `--copies` say. Only a limit that leaves room for none is refused.

### Uploads

- A copy on a farther peer doesn't save a nearer one from being sent the file.
- An upload that breaks off, or gets a 408, a 429 or a 5xx other than 507, is tried three times,
  with no pause between the tries, whatever `Retry-After` says. If my file turns out to be
  unreadable, another with the same bytes takes its place, with three tries of its own.
- An upload may stall for twelve times `--timeout` plus four minutes, which also goes for the wait
  for its answer. In all, it may take twelve times `--timeout` plus a second for each KiB. It ends
  at the first of those limits. Waiting for `--rate` counts toward neither, but no upload lasts over
  a year, since the HTTP client needs some limit.
- A peer that had no room for a file is only sent smaller ones afterward.
- A peer that has stalled for good on three files is only sent files of under half their size, where
  half of an odd size is rounded down. So stalls on 201 bytes rule out 100.
- The same goes for a peer that has accepted no upload in this run, once three files have each
  failed all three tries there. Here nothing is rounded, so failures on 201 bytes don't rule out
  100. Only a broken connection or a status from 500 to 599, apart from 503 and 507, is a failure.
  An upload was accepted if it got a 2xx, or if the peer then confirmed the file.
- The report says that a peer which is given up on in either way refused. The copies that it has
  still count.
- A file's line in the report counts each peer once, by what came of it last.
- A nearly full network gets the right answer, however slowly. Each file that's short of copies asks
  every full peer whether it has the file already.

### The last checks

- A holder that has gone silent by the end is replaced, and so is one at whose address another
  identifier answers. The newcomer is a peer like any other. A holder that no longer has the file is
  replaced too, and isn't sent it again in that run. Files are placed three times at most.
- A file is only placed again if it has lost a holder. One that ended short, say because a peer
  restarted or moved before it could confirm, gets no second look in that run.

### Limits

- A SIZE's unit is spelled exactly, with no space before it. One of 2^63 bytes or more is refused.
  Of the three limits, only `--max-upload` may be zero.
- Before any upload, each file's 20 nearest living peers are asked whether they have it, or
  `--copies` of them if that's more, `--parallel` at a time. If `--max-peers` keeps a lookup from
  reaching that many, those that it did reach are asked. Copies beyond them are missed, as when the
  nearest are all full, so `--max-upload 0` can count too few.
- Every copy that's found counts, though a file's line only names the nearest. If no limit is
  reached, the files end up just where they would with none.
- A round ends before the next begins, so one slow or hanging peer can use up all of `--stop-after`.
- Lost holders are only replaced after the files have gone to nearer peers, so those spare copies
  can use up the limit while a file is left with none.
- Within a round, a file's first upload waits for those of the files before it to start, whatever
  `--jobs` says. A retry, or an upload to the next peer, doesn't.
- `--max-upload` charges each upload, even a retry or one that's then turned down. One that doesn't
  fit isn't started, but later ones that fit are. A file that has changed or gone before its upload
  starts isn't charged.
- `--stop-after` only stops uploads. Reading the folder and looking for copies use up some of its
  time, and they and the last checks go on after it. An upload that it breaks off still counts if
  its peer then confirms the file.
- Bytes count as they're handed to the operating system. What that has already taken may still go
  out after an upload is broken off, or all at once when a stalled peer reads again.
- Uploads share `--rate` evenly. After a pause, half a second's worth may go out at once.
- With `--rate` and `--stop-after`, an upload that fits in the time left alone, but not beside those
  under way, waits for them. It's then judged by the time that's left.

### The record

- If the record's FILE is a link, the file that it leads to is checked and saved, and the link
  stays.
- A FILE that's a folder, has no folder, can't be looked up, ends in a slash or leads into the
  folder that's handed over is a wrong option, and nobody is called. A folder that's mounted in two
  places counts as two. Anything else, such as a named pipe or a file that I have no right to write,
  is only found out at the end, and I still get the report.
- The record is saved even if the report couldn't be printed. If I send the report to the same file,
  the record replaces it.
- A run that's killed as it saves may leave a hidden temporary file beside FILE.
