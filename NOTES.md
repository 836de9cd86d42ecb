# Notes

## Open questions about the spec
- **How large is a sector?** A raw dump doesn't say. It's 512 bytes unless the archivist gives
  another size for that import.
- **What if a name is imported twice?** Other contents are refused, since replacing a confirmed disk
  would lose it. The same contents are confirmed again, so an interrupted import can be repeated.
- **Does "killed at any moment" include a power cut?** It's taken to.
- **Should an import be able to check what it's given?** If a pipe's writer dies, the short or empty dump
  is confirmed, and the right one is refused until it's deleted. An expected size or hash would stop that.
- **Is a pack that can't be read damaged?** A read error is taken as a passing failure, so one such pack
  stops imports and reclaims with 1, until it's moved away. Skipping it could store a sector twice.
- **Should a command check the whole store?** Only exporting each disk finds all damage. A reclaim exits
  with 0 if a pack in use is missing, and names a damaged file but not the disks that it harms.
- **Should mending one disk mend the others that share the sector?** They stay damaged, though the store
  has a good copy again.
- **Do several users share a store?** It's taken that they don't. See the last line below.

## Rules that must always hold
1. A disk whose import was confirmed exports byte for byte as it arrived, until I delete it, whatever
   crashes in between.
2. Reclaiming never removes a sector that a stored disk uses, or that an import is reusing, even if
   it looked unused during marking.
3. An interrupted import leaves the whole disk or none of it.
4. Each distinct sector is kept once, even if two imports bring it at the same time.
5. Reclaiming removes every sector that was unused when it began and that no import has reused since.
6. I'm never handed wrong bytes as if they were my disk. Damage is reported.
7. No import or reclaim erases or overwrites a confirmed disk because an older catalog was put in place,
   however few imports it lacks. README.md gives the limit for imports that earlier versions made.
8. A crash alone never makes the catalog count as outdated.

## Other rules that a user would notice
- Only `init` makes a store. It leaves an existing store alone, and refuses any other folder with files in it.
  Every command, even `init`, reports a `catalog` that isn't a store's as damaged, and changes nothing.
- A disk's name is any text that isn't empty and has no control characters. Case matters. A disk
  that the first version stored with one of U+0080 to U+009F in its name can still be exported and
  deleted, but not imported again under that name.
- A dump may have any size, even 0. A short last sector is kept as it is.
- A dump from a pipe ends where the pipe does. If its writer died, the shorter dump is what's stored.
- Deleting or exporting a name that isn't stored is refused.
- `export --out` replaces its file whole or not at all, and refuses one inside the store, or a link to one.
  It also writes to a pipe.
- A command waits for its turn with no time limit, and a second reclaim waits for the first.
- The sectors of a disk that's deleted during a reclaim may stay until the next one.
- A reclaim also removes what interrupted commands left behind, but doesn't count those sectors.
- On a full disk, a reclaim removes leftovers and wholly unused packs. It needs room for one pack to
  shrink the others, and a deletion needs room for a copy of the catalog.
- An import never reuses a damaged sector, and stores a good copy. So importing a damaged disk's dump
  again mends that disk, though not the others that share the sector.
- If a stored disk's references are damaged, a reclaim stops until that disk is deleted or imported again.
- If a reclaim meets damage in a pack that's still in use, it leaves that pack alone, sweeps the others
  and exits with 3. It doesn't look for damage in the sectors of packs that it has no need to rewrite.
- A damaged or missing catalog has to be restored from a backup. No command takes it for an empty one.
- A catalog is outdated if the store has a file of a confirmed import that it lacks. Imports and reclaims
  then exit with 3 and change nothing, until a newer one is restored or the later files are moved away.
  A reclaim that's under way stops too. Listing, exporting and deleting still work, and don't end the refusal.
- A confirmed import's number is never used again, even after its files have been moved away.
- The lock files belong to the user who first changed the store, so other users can only list and export.
