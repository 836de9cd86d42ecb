# Reviews
Since these reviews, bugs 1 and 4 of 2027-01-07 and all four of 2027-01-06 have been fixed, within the limits in
README.md. The two slow repairs remain.

## 2027-01-07, at cebac27
Four more bugs: one loses a confirmed disk, two make a repair slow, and one is about names. The code is as it
was for the review below, whose bugs and gaps aren't repeated here.

**Tried, with no fault found**
- 2,528 runs of every command but `list`, each with one system call failed (read error, full disk, failed
  sync, no locks) or killed, on sound, damaged and upgraded stores. None cost a disk or exited with 0 wrongly,
  and running it again finished the job. The full disks were injected errors. Power cuts still weren't tried.
- 600 random histories with kills, mixed sector sizes and colliding checksums, half of them begun by the
  version at 0f98070. No disk got worse, no salvage was wrong, and a repeated repair never mended more.
- About 93,000 overlapping commands, 1,700 of them killed, with two repairs at a time on a damaged store.
- Signals, late and non-blocking pipes, sockets, `/dev/stdin` as a dump, file names that aren't UTF-8, zeroed
  files, hard-linked backups, the largest sector size, and a disk with 46,000 damaged ranges.

### Bugs
Each starts in an empty folder, after:

    put() { printf %s "$3" | sectors "$1" import "$2" - --sector-size 4; }
    sectors s init

**1. If a backup was taken after a failed import, copying it over the store gets a confirmed disk erased.**

    for i in $(seq 30); do put s disk$i AAAA; done
    (ulimit -f 1; put s b BBBB)                  # fails with 1, as on a full disk
    cp -r s backup                               # no command is running
    put s b BBBB                                 # confirmed
    cp s/catalog good; cp -r backup/. s
    sectors s reclaim
    cp good s/catalog; sectors s verify

- Right: the reclaim stops with 3, and `b` is whole once its catalog is back (NOTES.md, rule 7). That's what
  happens with no failed import. README.md advises restoring to a new folder, but its only limit on rule 7 is
  for earlier versions, and src/backups.tests has "a whole backup that's copied over the store is outdated too".
- Seen: `reclaimed 0 sectors`, no warning, and exit code 0. Then `damaged b: extent unknown`.
- It's the same after a full disk at that step. `b` is also lost if its first import was killed just before
  its commit, and the command after the restore is an import.

**2. A repair of one 240 MB disk works for 20 minutes, and mends nothing.**

    head -c 240000000 /dev/urandom > big.img
    sectors s import big big.img; truncate -s 100M s/packs/0
    sectors s import copy big.img
    sectors s repair

- Right: an answer in seconds. `repair --dump big.img` mends this store in 5 s. README.md allows a repair to
  give up after 4,096 combinations, but its longest time for one is two minutes, on 5,000 damaged disks.
- Seen: 19 min 45 s on one core with nothing printed, then `damaged big: bytes 100169728-239999999` and exit
  code 3. Meanwhile a reclaim and the repair with the dump both wait for it. The dump is plain random data,
  so a disk of this size reaches the limit with no crafted checksums, even though `copy` is whole.

**3. `repair --from` takes minutes where seconds would do, in two kinds of store.** Both end up whole.
- Disks from an earlier version. With the build at 0f98070, import 2,000 floppies of 1.44 MB, each made of 100
  files of 14 KB drawn from the same 2,000, and padded. Back up, remove packs/*, and repair from the backup.
  It took 240 s. If this version imported the same disks, it takes 19 s.
- A large disk that holds smaller ones. Import 160 random floppies joined together as `superdisk`, and then
  each as `floppy000` to `floppy159`. Back up, remove packs/0, and repair from the backup. It took 71 s.
  With just the dump of `superdisk`, which that backup holds too, it takes 6 s.

**4. `list` can print a name that `export` and `delete` refuse.**

    put s "$(printf 'caf\351')" AAAA             # a Latin-1 name, as from an old file's
    name=$(sectors s list | cut -d' ' -f3-)
    sectors s export "$name"; sectors s delete "$name"

- Right: the listed name works, or the import is refused. Otherwise a script that exports all that `list`
  prints can't get this disk.
- Seen: the import is confirmed, and `list` prints the byte e9 as f4 8f bb a9. Both commands then say
  `there's no disk named …` and exit with 1. Only the original bytes work, and `list` doesn't show them.

### Gaps for the owner to decide
Each was tried. The first four aren't named in README.md or NOTES.md.
- A pack under the wrong number can cost a disk, after a reclaim that exits with 0. Import `a` and `b`, copy
  packs/1 over packs/0, and reclaim. Putting the true packs/0 back then mends `a` but destroys `b`, which was
  whole until then. If packs/1 was moved there instead, the reclaim itself sweeps those of `b`'s sectors that
  lie beyond `a`'s count.
- With disks/ missing, importing a dump again fails with 1, until a reclaim or a repair has run. With packs/
  missing, a reclaim fails with 1 too. A missing catalog gives 1 and suggests `init`, where a damaged one gives 3.
- A reclaim exits with 0 if a pack that's in use is missing altogether.
- A salvage's line on standard error escapes some characters of a name, such as U+200F, so it differs from
  the line that `verify` prints.
- A reclaim removes a deleted disk's good copy of a sector that's damaged in a stored disk, and exits with 0.
  Just before it, a plain `repair` would have mended that disk. Afterwards it can't.
- One unreadable sector on the drive makes a salvage write nothing, though the disk's other sectors can be read.
  An unreadable pack also stops every import and reclaim. A read error in a `--from` store's disk isn't
  reported at all, so the backup just seems to lack that disk.
- On a drive that's completely full, `delete` fails, so a reclaim may have nothing to free.
- Repeating an import, and then reclaiming, makes an earlier catalog useless for that disk, though it lists
  the same name and hash. If that catalog is the only one left, doing as the message says gives the disk up.

## 2027-01-06, at 41b3190
Four bugs. The first three need a sound file restored to the wrong place, or from the wrong time. The
fourth needs only one lost pack.

**Tried, with no fault found**
- 400 random histories of imports, deletions, reclaims and repairs, with packs and references flipped, cut
  short, lengthened, removed, or hidden for one reclaim. No disk or salvage got worse.
- About 40,000 overlapping imports, reclaims and verifies, 2,500 of them killed, beside a disk with no
  references. It exported once they were put back. Power cuts and full disks weren't tried.
- Odd names, links, a store inside a store, closed and full streams, and an export piped into an import.
- A 240 MB dump, and 1,000 disks of 1.44 MB. An undamaged reclaim took 0.21 s, as it did before the last
  ticket. The slowest job, repairing 500 disks with no references, took 29 s.

### Bugs
Each starts in an empty folder, after:

    put() { printf %s "$3" | sectors "$1" import "$2" - --sector-size 4; }
    sectors s init; sectors t init

**1. With another store's catalog in place, a reclaim now erases confirmed disks.**

    put s a AAAA; put s b BBBB; sectors s delete a; sectors s reclaim
    put t x XXXX; put t y YYYY; sectors t delete y
    cp s/catalog good; cp t/catalog s/catalog    # the wrong backup is restored
    sectors s reclaim
    cp good s/catalog; sectors s verify

- Right: `b` is whole once its catalog is back. It was confirmed and never deleted (NOTES.md, rule 1).
  Before the last ticket, at 5be4c36, this reclaim stopped with 3 and `b` stayed whole.
- Seen: `reclaimed 1 sector`, `damaged references: x` and exit code 3, with no word of `b`. Both disks/ and
  packs/ are then empty, and `verify` says `damaged b: extent unknown`.
- A store's own newer catalog in an older copy does harm too. Import `a`, copy the store, import `a` again,
  put that catalog in the copy and reclaim the copy. It erases its only references for `a`. 5be4c36 kept them.

**2. A reclaim trusts wrong references that were saved for the same dump, sweeps the disk's real sectors,
and exits with 0.**

    put s a AAAABBBB; put s b CCCCDDDD; put t x DDDDCCCC; put t b CCCCDDDD
    cp s/disks/1 good; cp t/disks/1 s/disks/1    # b's references, from a second archive
    sectors s verify; sectors s reclaim
    cp good s/disks/1; sectors s verify

- Right: it keeps `b`'s sectors, names `b` and exits with 3, as for another dump's references. Rule 2 holds
  even if "the disk's references are damaged", and the first `verify` says `damaged b: extent unknown`.
  README.md excepts only files that earlier versions saved.
- Seen: `reclaimed 2 sectors`, no warning, and exit code 0. With its own references back, `b` has lost bytes 0-7.
- It also happens with the file from the store's own backup. Import `a` as `AAAA`, flip the last byte of
  packs/0, import `b` as `AAAABBBB`, and back up. Repair, reclaim, delete `a`, and restore disks/1 alone. The
  next reclaim removes the store's only `AAAA`, with exit code 0. `repair --from` the backup still mends `b`.

**3. With such references, a repair makes other disks worse.**

    put s a AAAABBBB; put s b CCCCDDDD; put s c AAAAEEEE; put t x DDDDCCCC; put t b CCCCDDDD
    cp t/disks/1 s/disks/1; rm s/packs/0
    sectors s export c --salvage; sectors s repair --from t; sectors s export c --salvage

- Right: `c` salvages as four zeros and `EEEE` both times. "A repair never makes a disk worse" (rule 10).
- Seen: `b` is mended, but `a` and `c` go from known ranges to `extent unknown`, and the second salvage
  writes nothing.

**4. Once a disk has been imported again, its dump no longer mends the disks that shared its sectors.**

    put s dos AAAABBBBCC; put s game AAAADDDDBBBB; rm s/packs/0
    put s dos AAAABBBBCC
    printf AAAABBBBCC | sectors s repair --dump -

- Right: `mended game` and exit code 0, which is what happens without the second line. README.md says "A dump
  mends its sectors in every disk that shares them", and NOTES.md gives this very order: importing again mends
  that disk, and "it takes a repair to mend the others". No references are damaged, and none has been removed.
- Seen: `damaged game: bytes 0-3, 8-11` and exit code 3. It's the same after one flipped bit in the pack's
  table, or in a sector if the second import uses another sector size.

### Gaps for the owner to decide
Each was tried. All but the last two are named in README.md or NOTES.md.
- One flipped bit in the catalog stops even a salvage, or a repair from a dump. Without a backup, no disk
  can be had.
- After one flipped bit in a pack's table, repairing a disk that shares one of its sectors drops the pack's
  other bytes, though they were intact and another disk needs them.
- Damaged references on the newest disk keep every older deleted disk's space, even if the damaged disk is
  empty and can use none of it. This is the open question in NOTES.md.
- If an earlier version's references are copied over another disk's, a reclaim sweeps that disk's sectors
  and exits with 0.
- With no `tally.N`, a catalog that's one import behind gets that disk erased, with exit code 0.
- A salvage can give wrong bytes outside the ranges that it reports, with exit code 3. That was seen with
  one pack copied over another, and with the assumed sector size that you've accepted.
- A repair gives up on 13 damaged sectors with two candidates each, even if the store has the same dump whole
  under another name. `sectors s repair --from s` mends it.
- `import -h -` exits with 0 and stores nothing. Without `--size` or `--sha256`, a dead pipe is confirmed as
  an empty disk.
- `repair --from` passes over a backup's disk that's since been deleted here, even if it has the sector that
  a newer disk needs.
- If packs/ or the catalog is a link out of the store, as to a larger drive, reading it is denied with 1.
