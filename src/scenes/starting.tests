// When the server refuses to start. test/memory.py has the cases in which it's short of memory.
import io
import server/scenarios { checkpoint, kill, main_host, set_disk_fault, start }
import ./harness { config_file, flags, send, with_server, without_server }

with scenarios

test "a bad config file stops the server from starting" {
  file = each(
    config_file(["2027-02-30"]),
    config_file(statutory_days: 0),
    config_file(time_zone: "Atlantis"),
    config_file().replace("holidays", "holiday"),
  )
  without_server(file, () => { expect scenarios.run_command(flags.join(" ")).exit_code == 2 })
}

test "reminder_days has to be from 1 to 1,000" {
  without_server(config_file(reminder_days: each(0, 1_001)), () => {
    refused = scenarios.run_command(flags.join(" "))
    expect refused.exit_code == 2 and refused.stderr.contains("reminder_days")
  })
}

test "the server starts with reminder_days of 1,000" {
  with_server(config_file(reminder_days: 1_000), () => { expect send("ann", "QUEUE") == "OK 0" })
}

fn has_folder(name: Str) -> Bool { main_host().run_function(() => io.list_names(".").has(name)) }

test "with DATA_THERE, the server starts only on a data folder that it has been started on" {
  // The simulated machine comes with an empty folder named data, so this uses another.
  arguments = flags.map(flag => if flag == "data" { "records" } else { "{flag}" })
  without_server(config_file(), () => {
    refused = scenarios.run_command("DATA_THERE=1 {arguments.join(" ")}")
    expect refused.exit_code == 2 and refused.stderr.contains("DATA_THERE")
    expect not has_folder("records")

    start(arguments)
    expect has_folder("records")
    start(["DATA_THERE=1"])
    expect send("ann", "QUEUE") == "OK 0"
  })
}

test "the server won't start on the old holidays when it can't save the new ones" {
  with_server(() => {
    expect send("a", "RECEIVE foi-1") == "OK 2027-03-29"
    kill()
    set_disk_fault(:full)
    main_host().write_file("office.json", config_file(["2027-03-29"]))
    since = checkpoint()
    start([])
    expect since.exit_codes() == [1]

    set_disk_fault(:ok)
    start([])
    expect send("b", "DEADLINE foi-1") == "OK 2027-03-30"
  })
}
