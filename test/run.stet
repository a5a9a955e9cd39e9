// Runs the built server, for what a simulation can't show: real sockets and files.
import exec
import json { Json }
import ./support/server

data Published is Json { number: Int }

fn main() {
  var running = server.start()
  api = server.log_in()
  _ = api.post_json<Published>("/releases", `{"name":"Launch","date":"2026-01-01"}`)

  // The release is really on the disk.
  _ = exec.stop(running, :kill, 0s)
  running = server.start()
  next = api.post_json<Published>("/releases", `{"name":"Season 2","date":"2026-04-01"}`)
  if next.number != 2 { panic("the release is lost") }
  server.stop(running)
}
