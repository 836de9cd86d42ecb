import server/scenarios { main_host, run_command }
import ./helpers { import_command, store_disk, with_store }

with scenarios

test "an import keeps the catalog's permissions, and obeys them" {
  with_store(() => {
    main_host().run_function(() => file_details.chmod("s/catalog", 0o400))
    expect run_command(import_command("dos", "aa")).exit_code == 1

    main_host().run_function(() => file_details.chmod("s/catalog", 0o600))
    store_disk("dos", "aa")
    details = main_host().run_function(() => file_details.metadata("s/catalog", follow: true))
    expect details?.mode is some(mode) and (mode & 0o777) == 0o600
  })
}
