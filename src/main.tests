// Starting the server and shutting it down. The scenes of the protocol are in scenes/.
import server/scenarios { checkpoint, send_sigterm }
import ./scenes/client { long_search, send, send_text, with_server }

test "a missing or wrong option gives the exit code 2" with scenarios {
  options = each("", "--listen 127.0.0.1:8090 --archive-mb 0")
  scenarios.run(main, autostart: false, () => {
    expect scenarios.run_command(options).exit_code == 2
  })
}

test "a shutdown doesn't wait for a search" with scenarios {
  with_server(() => {
    _ = send("a", long_search("1"))
    since = checkpoint()
    send_sigterm()
    expect since.exit_codes() == [0]
    expect checkpoint().at - since.at < 1000
    expect send_text("a", "").contains("shutting_down")
  })
}
