// Starts that the server refuses. The scenes on every other subject are in scenes/, along with
// their helpers and the plain model.
import io
import server/scenarios { run_command, start_command }
import ./scenes/helpers {
  administrator_token, cite, dates_of, open_office, path_of, run_in, with_stopped_server,
}

test "the server won't start with a weak token for the administrator, or an unknown zone"
    with scenarios {
  (environment, at_fault) = each(
    (List<Text>(), "ADMIN_TOKEN"),
    (["ADMIN_TOKEN={"a".repeat(15)}"], "ADMIN_TOKEN"),
    (["ADMIN_TOKEN={administrator_token}", "TIME_ZONE=America/Gotham"], "TIME_ZONE"),
  )
  scenarios.run(main, autostart: false, settings: environment.map(it => it[..]), () => {
    ended = run_command("")
    expect ended.exit_code == 2 and ended.stderr.contains(at_fault)
  })
}

// Starts the server with these variables, and expects it to refuse because of one setting.
fn expect_refusal(variables: Str, at_fault: Str) {
  server = start_command(variables)
  expect server.wait_for_exit(5s) == 2 and server.stderr().contains(at_fault)
  expect server.stdout() == ""  // It would say "ready" once it was listening.
}

test "without a time zone, the server doesn't start or create its data" with scenarios {
  no_zone = each("", "TIME_ZONE=")
  with_stopped_server(() => {
    expect not io.exists("records")
    expect_refusal(no_zone, "TIME_ZONE")
    expect not io.exists("records")
  })
}

test "with a host that it can't listen on, the server doesn't create its data" with scenarios {
  with_stopped_server(() => {
    expect_refusal("TIME_ZONE=UTC HOST=office.example", "office.example")
    expect not io.exists("records")
  })
}

fn data_files() -> List<(Text, List<u8>)> {
  files = io.walk("records", _ => true).filter(entry => entry.stat.kind is :file)
  expect not files.is_empty()
  files.map(file => (file.name, io.read(file.path)))
}

test "a restart without a time zone is refused, and changes no file" with scenarios {
  no_zone = each("", "TIME_ZONE=")
  with_stopped_server(() => {
    (office, cited) = run_in("America/Los_Angeles", () => {
      opened = open_office()
      (opened, cite(opened.ian, "olga"))
    })

    expect dates_of(cited) == ("2027-01-05", "2027-02-04")

    files = data_files()
    expect_refusal(no_zone, "TIME_ZONE")
    expect data_files() == files

    run_in("America/Los_Angeles", () => {
      expect office.olga.get(path_of(cited)).body == cited.body
    })
  })
}
