// Scenes run the real main on a simulated network, disk and clock.
import server/scenarios
import ./account { signed_in }  // so that stet eval has these

// Starts a server whose first parent is Yuki, and runs a scene.
pub fn play(scene: fn()) {
  scenarios.run(main, settings: ["ADMIN_NAME=Yuki", "ADMIN_PASSWORD=a-password"], scene)
}
