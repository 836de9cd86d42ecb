// Checking every disk, and reporting those that wouldn't export.
import ./catalog { DiskName }
import ./inspecting
import ./printing { print_line }
import ./remains { Condition }
import ./store { Store }

pub data Counts { whole: Int = 0, damaged: Int = 0, unreadable: Int = 0 }

pub fn Counts.exit_code(self) -> u8 {
  if @damaged > 0 { 3 } else if @unreadable > 0 { 1 } else { 0 }
}

fn Counts.summary(self) -> Text {
  disks = (@whole + @damaged + @unreadable).with_noun("disk", "disks")
  "{disks}: {@whole.with_commas()} whole, {@damaged.with_commas()} damaged, "
    + "{@unreadable.with_commas()} unreadable"
}

expect Counts { whole: 1000, damaged: 2000, unreadable: 3000 }.summary()
  == "6,000 disks: 1,000 whole, 2,000 damaged, 3,000 unreadable"

// Returns none for a whole disk.
pub fn damage_line(name: DiskName, condition: Condition) -> Text? {
  match condition {
    :whole(_) => none
    :partial(salvage) => {
      ranges = salvage.damaged.map(range => "{range.first}-{range.last}")
      "damaged {name}: bytes {ranges.join(", ")}"
    }
    :extent_unknown => "damaged {name}: extent unknown"
  }
}

pub fn verify(archive: Store) -> Counts {
  claim never uses files except [files.read]

  var counts = Counts {}
  for (name, disk) in archive.read_catalog().by_name() {
    finding = inspecting.inspect(archive, name, disk) else continue
    match finding {
      :readable(condition) => if damage_line(name, condition) is some(line) {
        print_line(line)
        counts.damaged += 1
      } else {
        counts.whole += 1
      }
      :unreadable(error) => {
        Log.line("sectors: {error}")
        print_line("unreadable {name}")
        counts.unreadable += 1
      }
    }
  }

  print_line(counts.summary())
  counts
}
