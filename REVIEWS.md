# Reviews

## 2027-01-06, at 41b3190
Four bugs. The first three need a sound file restored to the wrong place, or from the wrong time. The
fourth needs only one lost pack.

**Tried, with no fault found**
- 400 random histories of imports, deletions, reclaims and repairs, with packs and references flipped, cut
  short, lengthened, removed, or hidden for one reclaim. No disk or salvage got worse.
- About 40,000 overlapping imports, reclaims and verifies, 2,500 of them killed, beside a disk with no
  references. It exported once they were put back. Power cuts and full disks weren't tried.
- Odd names, links, a store inside a store, closed and full streams, and an export piped into an import.
- A 240 MB dump, and 1,000 disks of 1.44 MB. An undamaged reclaim took 0.21 s, as it did before the last
  ticket. The slowest job, repairing 500 disks with no references, took 29 s.

### Bugs
Each starts in an empty folder, after:

    put() { printf %s "$3" | sectors "$1" import "$2" - --sector-size 4; }
    sectors s init; sectors t init

**1. With another store's catalog in place, a reclaim now erases confirmed disks.**

    put s a AAAA; put s b BBBB; sectors s delete a; sectors s reclaim
    put t x XXXX; put t y YYYY; sectors t delete y
    cp s/catalog good; cp t/catalog s/catalog    # the wrong backup is restored
    sectors s reclaim
    cp good s/catalog; sectors s verify

- Right: `b` is whole once its catalog is back. It was confirmed and never deleted (NOTES.md, rule 1).
  Before the last ticket, at 5be4c36, this reclaim stopped with 3 and `b` stayed whole.
- Seen: `reclaimed 1 sector`, `damaged references: x` and exit code 3, with no word of `b`. Both disks/ and
  packs/ are then empty, and `verify` says `damaged b: extent unknown`.
- A store's own newer catalog in an older copy does harm too. Import `a`, copy the store, import `a` again,
  put that catalog in the copy and reclaim the copy. It erases its only references for `a`. 5be4c36 kept them.

**2. A reclaim trusts wrong references that were saved for the same dump, sweeps the disk's real sectors,
and exits with 0.**

    put s a AAAABBBB; put s b CCCCDDDD; put t x DDDDCCCC; put t b CCCCDDDD
    cp s/disks/1 good; cp t/disks/1 s/disks/1    # b's references, from a second archive
    sectors s verify; sectors s reclaim
    cp good s/disks/1; sectors s verify

- Right: it keeps `b`'s sectors, names `b` and exits with 3, as for another dump's references. Rule 2 holds
  even if "the disk's references are damaged", and the first `verify` says `damaged b: extent unknown`.
  README.md excepts only files that earlier versions saved.
- Seen: `reclaimed 2 sectors`, no warning, and exit code 0. With its own references back, `b` has lost bytes 0-7.
- It also happens with the file from the store's own backup. Import `a` as `AAAA`, flip the last byte of
  packs/0, import `b` as `AAAABBBB`, and back up. Repair, reclaim, delete `a`, and restore disks/1 alone. The
  next reclaim removes the store's only `AAAA`, with exit code 0. `repair --from` the backup still mends `b`.

**3. With such references, a repair makes other disks worse.**

    put s a AAAABBBB; put s b CCCCDDDD; put s c AAAAEEEE; put t x DDDDCCCC; put t b CCCCDDDD
    cp t/disks/1 s/disks/1; rm s/packs/0
    sectors s export c --salvage; sectors s repair --from t; sectors s export c --salvage

- Right: `c` salvages as four zeros and `EEEE` both times. "A repair never makes a disk worse" (rule 10).
- Seen: `b` is mended, but `a` and `c` go from known ranges to `extent unknown`, and the second salvage
  writes nothing.

**4. Once a disk has been imported again, its dump no longer mends the disks that shared its sectors.**

    put s dos AAAABBBBCC; put s game AAAADDDDBBBB; rm s/packs/0
    put s dos AAAABBBBCC
    printf AAAABBBBCC | sectors s repair --dump -

- Right: `mended game` and exit code 0, which is what happens without the second line. README.md says "A dump
  mends its sectors in every disk that shares them", and NOTES.md gives this very order: importing again mends
  that disk, and "it takes a repair to mend the others". No references are damaged, and none has been removed.
- Seen: `damaged game: bytes 0-3, 8-11` and exit code 3. It's the same after one flipped bit in the pack's
  table, or in a sector if the second import uses another sector size.

### Gaps for the owner to decide
Each was tried. All but the last two are named in README.md or NOTES.md.
- One flipped bit in the catalog stops even a salvage, or a repair from a dump. Without a backup, no disk
  can be had.
- After one flipped bit in a pack's table, repairing a disk that shares one of its sectors drops the pack's
  other bytes, though they were intact and another disk needs them.
- Damaged references on the newest disk keep every older deleted disk's space, even if the damaged disk is
  empty and can use none of it. This is the open question in NOTES.md.
- If an earlier version's references are copied over another disk's, a reclaim sweeps that disk's sectors
  and exits with 0.
- With no `tally.N`, a catalog that's one import behind gets that disk erased, with exit code 0.
- A salvage can give wrong bytes outside the ranges that it reports, with exit code 3. That was seen with
  one pack copied over another, and with the assumed sector size that you've accepted.
- A repair gives up on 13 damaged sectors with two candidates each, even if the store has the same dump whole
  under another name. `sectors s repair --from s` mends it.
- `import -h -` exits with 0 and stores nothing. Without `--size` or `--sha256`, a dead pipe is confirmed as
  an empty disk.
- `repair --from` passes over a backup's disk that's since been deleted here, even if it has the sector that
  a newer disk needs.
- If packs/ or the catalog is a link out of the store, as to a larger drive, reading it is denied with 1.
