// When the server refuses to start. test/memory.py has the cases in which it's short of memory.
import server/scenarios { checkpoint, kill, main_host, set_disk_fault, start }
import ./harness { config_file, flags, send, with_server, without_server }

with scenarios

test "a bad config file stops the server from starting" {
  file = each(
    config_file(["2027-02-30"]),
    config_file(statutory_days: 0),
    config_file(time_zone: "Atlantis"),
    config_file().replace("holidays", "holiday"),
  )
  without_server(file, () => { expect scenarios.run_command(flags.join(" ")).exit_code == 2 })
}

test "the server won't start on the old holidays when it can't save the new ones" {
  with_server(() => {
    expect send("a", "RECEIVE foi-1") == "OK 2027-03-29"
    kill()
    set_disk_fault(:full)
    main_host().write_file("office.json", config_file(["2027-03-29"]))
    since = checkpoint()
    start([])
    expect since.exit_codes() == [1]

    set_disk_fault(:ok)
    start([])
    expect send("b", "DEADLINE foi-1") == "OK 2027-03-30"
  })
}
