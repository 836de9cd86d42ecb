// Making up a damaged disk's dump from the copies of its sectors that its own store holds.
import sha256
import ./packs { Label }
import ./remains { Remains }
import ./sectors { Reference, Sector }

// Different sectors may have the same checksum, and each such one at least doubles the dumps to
// try.
const max_tries = 4096

data Choice { place: Reference, candidates: List<Sector> }

// The checksums of the sectors to look for. Returns none if one is lost, so no search can succeed.
pub fn checksums_to_find(left: Remains) -> List<u32>? {
  var checksums = List<u32>()
  for reference in left.saved.references { checksums.push((try left.label(reference)).checksum) }

  checksums
}

pub fn find_dump(left: Remains, copies: [Sector]) -> List<u8>? {
  claim if result is some(dump) { sha256.sha256(dump) == left.disk.sha256 }

  choices = try list_choices(left, copies)
  var found = copy left.good
  for attempt in 0..max_tries {
    // Each choice is one digit of the attempt's number.
    var rest = attempt
    for choice in choices {
      found[choice.place] = choice.candidates[rest % choice.candidates.size]
      rest /= choice.candidates.size
    }

    if rest > 0 { break }
    dump = try sectors.assemble(left.saved.references, found)
    if sha256.sha256(dump) == left.disk.sha256 { return dump }
  }

  none
}

// Damage may leave a checksum as it was, so sectors that look good are doubted too, but only after
// all the choices for the damaged ones. Returns none if one of those has no copy.
fn list_choices(left: Remains, copies: [Sector]) -> List<Choice>? {
  var by_label = Map<Label, List<Sector>>()
  for sector in copies {
    by_label.get_or_insert(packs.label_of(sector), []).push_unique(sector)
  }

  var choices = List<Choice>()
  for place, label in left.damaged {
    choices.push(Choice { place, candidates: try by_label.get(label) })
  }

  for place, sector in left.good {
    alike = by_label.get(packs.label_of(sector)) else continue
    others = alike.filter(other => other != sector)
    if not others.is_empty() {
      choices.push(Choice { place, candidates: [sector] + others })
    }
  }

  choices
}
