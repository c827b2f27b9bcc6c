// Scenes run the real main on a simulated network, disk and clock.
//
// `Server.FILE.NAME(…)` makes the call that the page would. A client's `send` sends it and returns
// the result, or fails as it would on the page. `post_call` returns the whole reply.
import tasks
import server/scenarios { Call, Reply }
import ./account { signed_in }  // so that stet eval has it

// Starts the server and runs a scene.
pub fn play(scene: fn()) { scenarios.run(main, settings: scene_settings(), scene) }

// Kills the server with no warning, and starts it again on what it had saved.
pub fn restart() {
  scenarios.kill()
  scenarios.start([])
}

// Sends these at the same time, and returns their replies. The scene is played again for each of
// several orders in which they could arrive.
pub fn race(requests: [Call]) -> List<Reply> {
  simulate(only: [], () => tasks.map(requests, request => request.send()))
}

pub fn scene_settings() -> List<Text> {
  [
    "ADMIN_EMAIL=chair@example.com",
    "ADMIN_PASSWORD=a-password",
    "SMTP={scenarios.mail_relay_address("smtp")}",
    "MAIL_FROM=app@example.com",
    "SITE_URL=https://app.example",
  ]
}
