import server/scenarios { CommandResult, read_file, remove_file, run_command, write_file }
import ./helpers { damage_file, make_unreadable, refusal, store_disk, with_store }

with scenarios

test "a salvage has zeros for the damaged sectors, says where they are and exits with 3" {
  with_store(() => {
    store_disk("dos", "aab")
    store_disk("game", "ccaaddb")
    remove_file("s/packs/0")
    (dump, stderr) = ("cc\0\0dd\0", "damaged game: bytes 2-3, 6-6\n")
    expect run_command("s export game --salvage")
      == CommandResult { exit_code: 3, stdout: dump, stderr }
    expect run_command("s export game --salvage -o out") == CommandResult { exit_code: 3, stderr }
    expect read_file("out") == dump
  })
}

test "no dump is salvaged if the extent is unknown" {
  with_store(() => {
    store_disk("dos", "aabb")
    damage_file("s/disks/0", -1)
    write_file("out", "older")
    expect run_command("s export dos --salvage {each("", "-o out")}")
      == CommandResult { exit_code: 3, stderr: "damaged dos: extent unknown\n" }
    expect read_file("out") == "older"
  })
}

test "a salvage can't overwrite the store" {
  with_store(() => {
    store_disk("dos", "aabb")
    damage_file("s/packs/0", -1)
    expect run_command("s export dos --salvage -o s/catalog")
      == refusal("--out is inside the store, where it could overwrite a disk")
  })
}

test "whole disks, unknown names and read errors are as they are without the option" {
  with_store(() => {
    store_disk("dos", "aabb")
    store_disk("game", "aacc")
    make_unreadable("s/packs/1")
    command = "s export {each("dos", "game", "other")}"
    expect run_command("{command} --salvage") == run_command(command)
  })
}
