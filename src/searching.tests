import server/scenarios { read_file_bytes, run_command, write_file }
import ./helpers {
  all_mended, damage_file, delete_disk, expect_disk, printed, report, store_disk, store_piped,
  stored_contents, stored_sectors, with_store,
}

with scenarios

// These have the same checksum, and still do if the same bytes are added to both.
const sector = "edknxurb"
const lookalike = "vrsvxkqp"

fn store_sectors(name: Str, parts: [Text]) {
  store_piped(name, parts.join(""), sector_size: parts[0].size)
}

fn replace_in_file(path: Str, from: Str, to: Str) {
  write_file(path, (read_file_bytes(path) else panic("there's no such file")).replace(from, to))
}

test "the copy that an import stored mends the other disks, and a reclaim then keeps just one" {
  with_store(() => {
    for (name, dump) in [("dos", "aabb"), ("game", "bbcc"), ("tools", "bbdd")] {
      store_disk(name, dump)
    }

    for id in [0, 2] { damage_file("s/packs/{id}", -1) }
    store_disk("dos", "aabb")
    expect run_command("s repair") == report(3, [
      "mended game",
      "damaged tools: bytes 2-3",
      "3 disks: 2 whole, 1 damaged, 0 unreadable",
    ])

    delete_disk("tools")
    expect run_command("s reclaim") == printed("reclaimed 2 sectors")
    expect stored_sectors() == ["aa", "bb", "cc"]
    expect_disk("dos", "aabb")
    expect_disk("game", "bbcc")
  })
}

test "a copy doesn't count until it makes a disk match its hash" {
  with_store(() => {
    store_sectors("dos", [sector])
    store_sectors("other", [lookalike])
    damage_file("s/packs/0", -1)
    files = stored_contents()
    expect run_command("s repair") == run_command("s verify")
    expect stored_contents() == files

    store_sectors("copy", [sector, "x"])
    expect run_command("s repair") == all_mended(["dos"], 3)
  })
}

test "damage that leaves the checksum as it was is mended in each disk that it harmed" {
  with_store(() => {
    store_sectors("dos", [sector])
    store_sectors("game", [sector, "x"])
    replace_in_file("s/packs/0", sector, lookalike)
    store_sectors("other", [lookalike])
    expect run_command("s repair --dump -", input: sector) == all_mended(["dos", "game"], 3)
  })
}

test "a search gives up beyond 12 twofold choices, unless another disk settles some" {
  with_store(() => {
    count = each(12, 13)
    parts = List.filled_by(count, index => "{sector}{10 + index}")
    store_sectors("dos", parts)
    has_helper = each(false, true)
    if has_helper { store_sectors("game", parts[..1]) }
    store_sectors("other", parts.map(part => part.replace(sector, lookalike)))
    replace_in_file("s/packs/0", sector, "--------")
    store_sectors("copy", parts.reversed())
    expect run_command("s repair").exit_code == if count == 12 or has_helper { 0 } else { 3 }
  })
}
