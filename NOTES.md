# Notes

## Open questions about the spec
- **How large is a sector?** A raw dump doesn't say. It's 512 bytes unless the archivist gives
  another size for that import.
- **What if a name is imported twice?** Other contents are refused, since replacing a confirmed disk
  would lose it. The same contents are confirmed again, so an interrupted import can be repeated.
- **Does "killed at any moment" include a power cut?** It's taken to.

## Rules that must always hold
1. A disk whose import was confirmed exports byte for byte as it arrived, until I delete it, whatever
   crashes in between.
2. Reclaiming never removes a sector that a stored disk uses, or that an import is reusing, even if
   it looked unused during marking.
3. An interrupted import leaves the whole disk or none of it.
4. Each distinct sector is kept once, even if two imports bring it at the same time.
5. Reclaiming removes every sector that was unused when it began and that no import has reused since.
6. I'm never handed wrong bytes as if they were my disk. Damage is reported.
