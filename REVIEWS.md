# Reviews

## 2027-01-09, at 3c597dc

Everything below was seen with the built program, against pretend peers on the loopback address.
Runs had `--self` and `--allow` unless it says otherwise.

### Bugs

**1. A named leaver counts as a copy after it restarts, if the others know it by another address.**

- Input: 200 peers and two files, with `--self http://localhost:P --allow 127.0.0.1 --jobs 1`. The
  others know my peer as `http://127.0.0.1:P`, as they'd know a real one by its public address. It's
  far from the first file's key, so that lookup doesn't mention it. During the first upload it
  restarts under a new identifier, the nearest to the second file's key, and the others list it
  under that. It answers at both addresses throughout.
- Right answer: my machine is sent nothing and doesn't count (NOTES.md, rules 1, 2 and 7). README.md
  excuses a machine that changes its identifier and its address together. This one kept its
  addresses, and the one that I named would have given the new identifier until the run's end.
- What it did: it sent the second file to my machine, and listed that as a holder in the report
  (`3 of 3 copies on a4d21f2b a5f09e63 a6f38e3e`, of which the first is mine) and in the record. It
  said `Safe to leave: 2 files, each confirmed by 3 other peers.` and exited with 0, with no
  warning. The file has two copies elsewhere. The same happens to an `--also-leaving` machine.
- It should be rare: the restart has to come before the machine is asked at its other address.

**2. An upload to a slow but steady peer is given up well inside its time.**

- Input: one file of 400,000 bytes, with `--id`, `--peer` and `--copies 1`, and the default
  `--timeout`. The one peer is a Python `ThreadingHTTPServer` that reads 200 bytes of the upload
  every tenth of a second, and never pauses for longer.
- Right answer: the file is safe after one upload of 200 s. NOTES.md allows 60 s plus a second for
  each KiB, which is 450 s, and the peer never stalls.
- What it did: it broke the upload off three times, each after 60 to 75 s and at most 162 kB. It
  reported `0 of 1 copy, 1 refused`, and exited with 1 after 195 s.
- That peer also fails at 1,500 bytes a second, and works at 3,000, 4,000 and 8,000. An asyncio peer
  like the demo's fails even at 8,000, with a file of 1 MiB, and `--max-upload` is charged for all
  three tries. I slowed the peer's reading, and couldn't try a slow line.

### For the owner to decide

These follow README.md or NOTES.md, or neither says, but each could hurt.

- **Should a holder that's known to be dead be replaced before spare copies are sent?** Two files of
  100 bytes, with `--copies 1 --max-upload 100 --jobs 1`. One is only on its nearest peer, and the
  other is on a far one. That nearest peer dies after the search for copies. The run finds it silent,
  then spends the 100 bytes on a nearer copy of the safe file, and leaves the other with none.
- **Should one bad peer be able to use up `--stop-after`?** With eight peers, of which one never
  answers uploads, 20 files of 100 bytes and `--stop-after 20s`, the first round never ended. No file
  was safe, and two had no copy. With `--copies 1 --rate 100kB --stop-after 12s`, a file of 600 kB
  went to a slow peer, three of 650 kB waited for it, and none arrived.
- **Should a limited run look past the 20 nearest for copies?** If those are full, a run with no
  limit puts the file on the next three and calls it safe. `--max-upload 0` then says that it has no
  copy, and `--max-upload 1000` spends everything on offering its 100 bytes to full peers.
- **Should a busy peer get a pause between uploads?** Three peers that take one upload at a time,
  and otherwise answer 503 with `Retry-After: 1`, left 19 of 20 files unsafe and "refused". All the
  tries were over in 0.1 s.
- **Should a silent holder be asked once more at the end?** One of three peers was down for 4 s
  during the last upload, and all 20 files were called unsafe. A second run is needed.
- **Should a file that's rewritten with its size and time kept be noticed?** I did that during the
  run, as `cp -p` can. Leaving was called safe, though the new bytes are nowhere else.
- **Should a repeated `--allow` add up, as `--peer` does?** Only the last counts, with no message, so
  the peers on the first one's hosts are reported as silent.
- **Should more kinds of FILE be refused at the start?** A named pipe is only turned down after the
  uploads, with exit code 3. With `--record out > out`, the record silently replaces the report.

### Tried, with nothing wrong

- 70 random networks of 4 to 250 peers, with up to 85% dead and 80% full, 1 to 25 copies, and with
  and without limits. The peers' holdings, the record and the exit code matched a plain model.
- 1,500 files on 1,500 peers, also with only 64 open files; 100,000 identical files; `--jobs 3000`;
  and the largest and smallest values of the options.
- IPv6 and host names, a 507 before the body is read, connections closed without notice, and answers
  that drip or never end.
- Names with invalid bytes or control characters, a path of 6,000 bytes, and FOLDER as a link or a
  file. A file that's cut short, grown, replaced or removed during its upload.
- `--record` through links and `..`, to /dev/stdout and /dev/full, with the report piped into `head`,
  from two runs at once, and under SIGINT, SIGHUP and SIGKILL.
- How long `--rate` takes, from 1kB to 50MB, and `--rate` with `--stop-after`.

Not tried: https, missing permissions, and a folder that's mounted in two places.

## 2027-01-09, at 47f0603

A second look, where the first didn't go. The code is the same, so the two bugs above still stand.
As before, these are runs of the built program against pretend peers on the loopback address, with
`--self` and `--allow`.

### Bugs

**1. A peer with two addresses is sent a file again at the second, after it was full or lost it.**

This takes nothing unusual: a `--peer` given by host name, which the others list by its number. It
can end a run as not safe when it should be safe. I never saw it call a run safe wrongly.

- Input A: three other peers, two files a and b of 100 bytes, and `--copies 1 --jobs 1`. The peer
  that's nearest to both keeps only its latest file. The others list it as `http://127.0.0.1:P`, and
  I add `--peer http://localhost:P`.
- Right answer: b pushes a out, so a goes to the next peer, and the exit code is 0. NOTES.md says
  that a holder that no longer has the file "isn't sent it again in that run". That's just what
  happens without the `--peer`.
- What it did: it sent that peer a, b, a and b, and the two peers with room nothing. It reported
  `a: 0 of 1 copy, 2 lost it` and exited with 1. It does the same with no `--peer`, if the others
  list the peer at both addresses.
- Input B: four other peers, one file of 100 bytes, and `--max-upload 400`. The nearest answers 507,
  and is given as `--peer` in the same way.
- Right answer: one upload to the full peer and three to the rest, so the file is safe, as it is
  without the `--peer`. NOTES.md says that a peer with no room "is only sent smaller ones afterward".
- What it did: it sent the file to the full peer twice, reported
  `2 of 3 copies on …, 2 sent, 2 full; held back by --max-upload`, and exited with 1.
- Likewise, a peer that answers 500 gets six tries in place of three, and counts as `2 refused`.

### For the owner to decide

- **Should a peer that joins during the run be looked for?** Five other peers and 200 files, with
  `--jobs 1`. A sixth joined during the first upload, and all the others listed it from then on. It's
  among the three nearest for 91 files, but was never called, and leaving was called safe. NOTES.md
  says that a peer that "turns up" is considered for the files that haven't been started, but that
  only holds if the run happens to hear of it. Over hours, files can miss their nearest peers.
- **Should the record prefer the address that the network uses?** With `--peer http://localhost:P`,
  as through a tunnel, all 200 lines named that holder as `localhost`, though the others list it at
  another address. Such a URL is no use once my machine is off.
- **Should an error about one file silence a peer for all of them?** One of three peers answered 500
  to `/holds` for a single key, as a damaged file might cause. It held the other 199 files, but all
  200 were called unsafe, and nothing in the report points to that key.
- **Should a peer whose uploads always fail be given up on?** One of eight answered 500 to every
  upload, and got three tries for each file. With 200 files of 100 bytes and `--max-upload 60000`,
  which is otherwise just enough, it used up 17,400 bytes, and 174 files were left short.
- **Should a peer be called silent while it's taking our own upload?** The one peer serves a request
  at a time. With files of 20 kB and 400 kB and `--copies 1 --rate 10kB`, the question about the
  first timed out behind the second's upload. Both arrived, but each had `0 of 1 copy, 1 went
  silent`. It works with `--jobs 1`, or without `--rate`.
- **Should a file that ends up short get one more look?** One of three peers restarted under a new
  identifier between storing my file and confirming it. All three had the file, and the report said
  `2 of 3 copies, 2 sent, 1 refused`. A peer that moves to a new address can be missed in the same way.
- **Should a stranger be able to mark other peers as leaving?** One answered as my identifier, and
  then once as each of the three honest peers. All were left out for the rest of the run, and the
  report said `0 other peers answered.` with no reason.

### Tried, with nothing wrong

- 500 random networks of 5 to 80 peers that die, move, restart or lose their files in mid-run, with
  second addresses, size caps, copies of the wrong size, other leavers and `--max-upload`. Every
  holder in the record had the file, no leaver was sent one, and the limit was kept. Two runs left
  files short after a peer moved or restarted, as in the question above.
- https: 200 peers with as few as 40 open files, a file of 200 MiB, an early 507, `--stop-after`, and
  `--rate` as the peers saw it, across a SIGSTOP.
- Missing permissions on files, subfolders, FOLDER and the record, from the start or in mid-run.
- A file swapped for a pipe, a link or a folder, and FOLDER swapped or removed. Folders 300 deep,
  times in 1901 and 2446, and a record that's a hard link to one of my files.
- Answers that are chunked, HTTP/1.0, without a length, or after a 1xx. Odd referrals, private
  addresses in disguise, proxy variables, default ports, and closed standard streams.
- 60,000 different files with a holder lost at the end, in under 90 s and 180 MB. Three runs stopped
  by SIGTERM, after which a fourth sent just what was missing.
- A peer that invents neighbors, which the owner has accepted. One among eight kept about half of
  4,000 files unsafe, and one among 199 kept 180.

Not tried: a folder that's mounted in two places, since mounts aren't allowed here, and a slow line.
