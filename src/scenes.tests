// The settings in which tests run the whole server. Its clock begins on Monday 2027-03-01, just
// after 09:00.
import server/scenarios { TestClient, checkpoint, move_clock }
import ./election { Election }
import ./main
import ./requests { hire, log_in, receive, set_election }
import ./samples

pub fn with_server(scene: fn()) {
  scenarios.run(main.main, settings: ["MANAGER_NAME=meg", "MANAGER_PASSWORD=meg password"], scene)
}

// The manager, who is passed to the scene, has set up the sample election.
pub fn with_election(scene: fn(TestClient)) { with_office(workers: 0, scene) }

// She has also hired the first few of ann, bob, cat and dan, and counted in any envelopes.
pub fn with_office(
  election: Election = samples.election(),
  workers: Size = 4,
  envelopes: Int = 0,
  scene: fn(TestClient),
) {
  with_server(() => {
    manager = log_in("meg")
    set_election(manager, election)
    everyone = [("ann", "Red"), ("bob", "Blue"), ("cat", "Red"), ("dan", "Blue")]
    for (name, party) in everyone[..workers] { _ = hire(manager, name, party) }
    if envelopes > 0 { _ = receive(manager, envelopes) }
    scene(manager)
  })
}

pub fn set_clock(time: Moment) { move_clock(time - Moment.from_ms(checkpoint().at)) }
