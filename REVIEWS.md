# Reviews

## 2027-01-09, at 3c597dc

Everything below was seen with the built program, against pretend peers on the loopback address.
Runs had `--self` and `--allow` unless it says otherwise.

### Bugs

**1. A named leaver counts as a copy after it restarts, if the others know it by another address.**

- Input: 200 peers and two files, with `--self http://localhost:P --allow 127.0.0.1 --jobs 1`. The
  others know my peer as `http://127.0.0.1:P`, as they'd know a real one by its public address. It's
  far from the first file's key, so that lookup doesn't mention it. During the first upload it
  restarts under a new identifier, the nearest to the second file's key, and the others list it
  under that. It answers at both addresses throughout.
- Right answer: my machine is sent nothing and doesn't count (NOTES.md, rules 1, 2 and 7). README.md
  excuses a machine that changes its identifier and its address together. This one kept its
  addresses, and the one that I named would have given the new identifier until the run's end.
- What it did: it sent the second file to my machine, and listed that as a holder in the report
  (`3 of 3 copies on a4d21f2b a5f09e63 a6f38e3e`, of which the first is mine) and in the record. It
  said `Safe to leave: 2 files, each confirmed by 3 other peers.` and exited with 0, with no
  warning. The file has two copies elsewhere. The same happens to an `--also-leaving` machine.
- It should be rare: the restart has to come before the machine is asked at its other address.

**2. An upload to a slow but steady peer is given up well inside its time.**

- Input: one file of 400,000 bytes, with `--id`, `--peer` and `--copies 1`, and the default
  `--timeout`. The one peer is a Python `ThreadingHTTPServer` that reads 200 bytes of the upload
  every tenth of a second, and never pauses for longer.
- Right answer: the file is safe after one upload of 200 s. NOTES.md allows 60 s plus a second for
  each KiB, which is 450 s, and the peer never stalls.
- What it did: it broke the upload off three times, each after 60 to 75 s and at most 162 kB. It
  reported `0 of 1 copy, 1 refused`, and exited with 1 after 195 s.
- That peer also fails at 1,500 bytes a second, and works at 3,000, 4,000 and 8,000. An asyncio peer
  like the demo's fails even at 8,000, with a file of 1 MiB, and `--max-upload` is charged for all
  three tries. I slowed the peer's reading, and couldn't try a slow line.

### For the owner to decide

These follow README.md or NOTES.md, or neither says, but each could hurt.

- **Should a holder that's known to be dead be replaced before spare copies are sent?** Two files of
  100 bytes, with `--copies 1 --max-upload 100 --jobs 1`. One is only on its nearest peer, and the
  other is on a far one. That nearest peer dies after the search for copies. The run finds it silent,
  then spends the 100 bytes on a nearer copy of the safe file, and leaves the other with none.
- **Should one bad peer be able to use up `--stop-after`?** With eight peers, of which one never
  answers uploads, 20 files of 100 bytes and `--stop-after 20s`, the first round never ended. No file
  was safe, and two had no copy. With `--copies 1 --rate 100kB --stop-after 12s`, a file of 600 kB
  went to a slow peer, three of 650 kB waited for it, and none arrived.
- **Should a limited run look past the 20 nearest for copies?** If those are full, a run with no
  limit puts the file on the next three and calls it safe. `--max-upload 0` then says that it has no
  copy, and `--max-upload 1000` spends everything on offering its 100 bytes to full peers.
- **Should a busy peer get a pause between uploads?** Three peers that take one upload at a time,
  and otherwise answer 503 with `Retry-After: 1`, left 19 of 20 files unsafe and "refused". All the
  tries were over in 0.1 s.
- **Should a silent holder be asked once more at the end?** One of three peers was down for 4 s
  during the last upload, and all 20 files were called unsafe. A second run is needed.
- **Should a file that's rewritten with its size and time kept be noticed?** I did that during the
  run, as `cp -p` can. Leaving was called safe, though the new bytes are nowhere else.
- **Should a repeated `--allow` add up, as `--peer` does?** Only the last counts, with no message, so
  the peers on the first one's hosts are reported as silent.
- **Should more kinds of FILE be refused at the start?** A named pipe is only turned down after the
  uploads, with exit code 3. With `--record out > out`, the record silently replaces the report.

### Tried, with nothing wrong

- 70 random networks of 4 to 250 peers, with up to 85% dead and 80% full, 1 to 25 copies, and with
  and without limits. The peers' holdings, the record and the exit code matched a plain model.
- 1,500 files on 1,500 peers, also with only 64 open files; 100,000 identical files; `--jobs 3000`;
  and the largest and smallest values of the options.
- IPv6 and host names, a 507 before the body is read, connections closed without notice, and answers
  that drip or never end.
- Names with invalid bytes or control characters, a path of 6,000 bytes, and FOLDER as a link or a
  file. A file that's cut short, grown, replaced or removed during its upload.
- `--record` through links and `..`, to /dev/stdout and /dev/full, with the report piped into `head`,
  from two runs at once, and under SIGINT, SIGHUP and SIGKILL.
- How long `--rate` takes, from 1kB to 50MB, and `--rate` with `--stop-after`.

Not tried: https, missing permissions, and a folder that's mounted in two places.
