import server/scenarios { CommandResult, run_command }
import ./helpers {
  expect_disk, import_command, import_piped, printed, refusal, store_disk, stored_contents,
  with_store,
}

with scenarios

const game_hash = "7bf52afd1d2eb936aaa7e54e67ae18b8fb24efb51e7edea259e6571b85614c96"  // AAAABBBB

fn hash_of(dump: [u8]) -> Text { codec.hex(sha256.sha256(dump)) }

fn import_game(options: Str, dump: [u8]) -> CommandResult {
  import_piped("game", dump, sector_size: 4, options: options)
}

test "a short or changed dump is refused, and the right one can follow" {
  with_store(() => {
    expect import_game("--size 8", "AAAABB")
      == refusal("the dump's size is wrong: expected 8, found 6")
    expect import_game("--size 8 --sha256 {game_hash}", "AAAABBBC")
      == refusal("the dump's SHA-256 is wrong: expected {game_hash}, found {hash_of("AAAABBBC")}")
    expect import_game("--size 8 --sha256 {game_hash.upper_ascii()}", "AAAABBBB")
      == printed("imported game: 2 sectors, 2 new")
    expect_disk("game", "AAAABBBB")
  })
}

test "a file is checked too, even if its name already holds that very dump" {
  with_store(() => {
    store_disk("dos", "aabb")
    command = import_command("dos", "aabb")
    size = each("1474560", "18446744073709551620")  // The second is 2^64 + 4.
    expect run_command("{command} --size {size}")
      == refusal("the dump's size is wrong: expected {size}, found 4")
    expect run_command("{command} --sha256 {game_hash}")
      == refusal("the dump's SHA-256 is wrong: expected {game_hash}, found {hash_of("aabb")}")
    expect run_command("{command} --size 4") == printed("imported dos: 2 sectors, 0 new")
  })
}

const dumps: [Str] = ["", "AAAA", "AAAB", "AAAABB"]

test "a dump is imported just if it matches all that was given, and otherwise changes nothing" {
  with_store(() => {
    store_disk("dos", "aabb")
    files = stored_contents()
    (meant, arrived) = (each(dumps), each(dumps))
    (has_size, has_hash) = (each(false, true), each(false, true))
    var options = ""
    if has_size { options += " --size {meant.size}" }
    if has_hash { options += " --sha256 {hash_of(meant)}" }

    outcome = import_game(options, arrived)
    if has_size and arrived.size != meant.size {
      expect outcome
        == refusal("the dump's size is wrong: expected {meant.size}, found {arrived.size}")
    } else if has_hash and arrived != meant {
      expect outcome == refusal(
        "the dump's SHA-256 is wrong: expected {hash_of(meant)}, found {hash_of(arrived)}"
      )
    } else {
      expect outcome.exit_code == 0
      expect_disk("game", arrived)
      return
    }

    expect stored_contents() == files
  })
}

test "a malformed size or SHA-256 is a wrong command line" {
  with_store(() => {
    sizes: List<Text> = ["", "-1", "8.0", "8K", "0x8", " 8", "eight"]
    hashes: List<Text> = ["", game_hash[1..], game_hash[2..], "{game_hash}00", "g{game_hash[1..]}"]
    for option in sizes.map(size => "--size '{size}'") + hashes.map(hash => "--sha256 '{hash}'") {
      outcome = import_game(option, "AAAABBBB")
      expect outcome.exit_code == 2 and outcome.stdout == ""
    }

    expect run_command("s list") == CommandResult {}
  })
}

test "a second size or SHA-256 doesn't overrule the first" {
  with_store(() => {
    expect import_game("--size 9 --size 8", "AAAABBBB").exit_code == 1
    expect import_game("--sha256 {hash_of("")} --sha256 {game_hash}", "AAAABBBB").exit_code == 1
    expect import_game("--size 8 --size 008", "AAAABBBB").exit_code == 0
  })
}
