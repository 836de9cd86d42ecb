# Notes

## Rules that must always hold
1. A disk whose import was confirmed exports byte for byte as it arrived, until I delete it, whatever
   crashes in between. A power cut counts as a crash.
2. An interrupted import leaves the whole disk or none of it, and a crash alone never makes a command refuse
   the store.
3. An import is never confirmed for a dump that differs from the size or SHA-256 that I gave.
4. Each distinct sector is kept once, even if two imports bring it at the same time.
5. Reclaiming never removes a sector that a stored disk uses, or that an import is reusing, even if
   it looked unused during marking, or the disk's references are damaged, another store's or out of date.
6. No disk refers to the pack of a later import. Rule 5 rests on this once its references are damaged.
7. Reclaiming removes every sector that was unused when it began and that no import has reused since,
   except those that a disk may use whose references are damaged or aren't its own.
8. A reclaim carries on past a disk whose references are damaged, missing or not its own, and leaves them as
   they are. If it finishes, it names every such disk that it found, once, in `list`'s order and before any
   damaged pack, and exits with 3. A pack that such a disk may use counts as in use, and keeps its spare copies.
9. Restoring the wrong files costs no confirmed disk, within the limits in README.md. No import, reclaim or repair
   erases or overwrites one because an older catalog is in place, alone or with a whole backup, however few
   imports it lacks. After a reclaim with any wrong catalog or references, putting the right files back makes
   every disk whole.
10. I'm never handed wrong bytes as if they were my disk. Damage is reported, and a salvage exits with 0 only
    for the true dump.
11. `verify` calls a disk whole exactly when it would export. Other commands never cause a false alarm.
12. A repair never makes a disk worse, even if it's killed or its source is wrong. A disk that it calls mended
    exports exactly as it arrived.
13. Neither a repair nor a reclaim ever changes what `list` prints.
14. Every name that `list` prints works in `export` and `delete`, after `--` if it begins with a dash.

## Other rules that a user would notice

### The store
- Only `init` makes a store. It leaves an existing store alone, and refuses any other folder with files in it.
- A damaged or missing catalog has to be restored from a backup. No command takes it for an empty one. Every
  command, even `init`, reports a `catalog` that isn't a store's as damaged, and changes nothing.
- One user changes a store. The lock files are that user's, so others can only list and export.
- A command waits for its turn with no time limit. Reclaims and repairs run one at a time, and wait for each
  other. Imports and deletions go on meanwhile.
- On a full disk, a reclaim removes leftovers and wholly unused packs. It needs room for one pack to
  shrink the others, and a deletion needs room for a copy of the catalog and of the ledger.

### Names
- A disk's name is any text that isn't empty and has no control characters. Case matters. A disk
  that the first version stored with one of U+0080 to U+009F in its name can still be exported and
  deleted, but not imported again under that name.
- A name needn't be UTF-8. Standard output gives its bytes as I did, and so do a reclaim's and a salvage's
  lines about a damaged disk. Other messages may escape it.
- A name is imported again only with the same contents, so an interrupted import can be repeated.
- Deleting or exporting a name that isn't stored is refused.

### Importing and exporting
- A dump may have any size, even 0. A short last sector is kept as it is.
- `--size` takes a whole number, 0 or more, and `--sha256` takes 64 hexadecimal digits in either case.
  Anything else is a wrong command line. If an option is repeated, the dump has to match each value.
- A dump that doesn't match those is refused even if the name already holds it, and the store isn't touched.
  The message gives the value expected and the one found, for the size if both are wrong.
- `export --out` replaces its file whole or not at all, and refuses one inside the store, or a link to one.
  It also writes to a pipe.

### Reclaiming
- The sectors of a disk that's deleted during a reclaim may stay until the next one.
- A reclaim counts a spare copy as reclaimed, but not the sectors that interrupted commands left behind.
- If the folder disks/ is missing, a reclaim makes it again, and counts every disk's references as missing.
- If a reclaim meets damage in a pack that's still in use, it leaves that pack alone, sweeps the others
  and exits with 3. It doesn't look for damage in the sectors of packs that it has no need to rewrite.

### Damage and repairs
- An import never reuses a damaged sector, and stores a good copy. So importing a damaged disk's dump
  again mends that disk, but it takes a repair to mend the others that share the sector.
- A read error is a failed file operation, with exit code 1 and the file's name. It isn't damage, so one
  such pack stops imports, reclaims and repairs until it's readable or moved away. A disk with both damage and
  a read error counts as unreadable, and its salvage fails with 1.
- The extent of damage is also unknown if a disk's good sectors have sizes that don't fit it.
- A damaged ledger counts as a missing one, and is started again without a message.
- `--from` may be repeated, and `--dump` may be a pipe, or `-` for standard input.
- A repair prints its `mended` lines at the end, so one that's stopped may have mended disks without saying so.
- A repair never overwrites a sector that passes its checksum. If a disk's references are damaged or lead
  to wrong sectors, it imports the dump again under the same name, which outdates copies of the catalog.
- Mending a pack whose table is damaged replaces the file, and so drops the bytes that no command could read.

### Refused catalogs
- A catalog is outdated if the store has a file of a committed import that it lacks. It's wrong if it counts more
  imports than the store has begun, or lacks a disk that it's new enough to list and that wasn't deleted here.
  One that this store committed is never wrong. Each kind has a message of its own.
- A command that refuses a catalog changes nothing, and one that's under way stops too. Listing, exporting and
  deleting still work, and don't end the refusal.
- An import's number is never used again, even if its files have been moved away. So if a backup brings an
  interrupted import's files back once they're cleared, the catalog may count as outdated.
