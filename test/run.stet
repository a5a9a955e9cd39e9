// Runs the built server, for what a simulation can't show: real sockets and files.
import exec
import json { Json }
import settings
import web

data Joined is Json { token: Text }
data Published is Json { number: Int }

const admin = `{"name":"dee","password":"a long password"}`

// Starts the server, and waits until it says that it's ready.
fn start() -> exec.Child {
  program = settings.program("PROGRAM") else panic("PROGRAM isn't set")
  options = exec.Start {
    output: :pipe,
    error: :inherit,
    env: [
      exec.Variable { name: "ADMIN_NAME", value: "dee" },
      exec.Variable { name: "ADMIN_PASSWORD", value: "a long password" },
    ],
    overrides: exec.any_environment(),
  }

  :started(server) = exec.start(program, options) else panic("the server didn't start")
  if Exec.stream(server, :output)?.next() is none { panic("the server didn't start") }
  server
}

fn main() {
  url = settings.url("URL") else panic("URL isn't set")
  var api = web.Client { site: web.site(url) }, server = start()
  api.auth = web.bearer_from_secret(api.post_json<Joined>("/login", admin).token, url)
  _ = api.post_json<Published>("/releases", `{"name":"Launch","date":"2026-01-01"}`)

  // The release is really on the disk.
  _ = exec.stop(server, :kill, 0s)
  server = start()
  next = api.post_json<Published>("/releases", `{"name":"Season 2","date":"2026-04-01"}`)
  if next.number != 2 { panic("the release is lost") }
  if exec.stop(server, :term, 10s) is not :exited(0) { panic("the server didn't stop cleanly") }
}
