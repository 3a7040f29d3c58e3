// These tests run the real server on a simulated network, disk and clock.
import json
import server/scenarios { TestClient, anonymous, as_user }

const administrator_token = "the-administrators-own-token"

fn with_server(scene: fn()) {
  scenarios.run(main, settings: ["ADMIN_TOKEN={administrator_token}"], scene)
}

fn administrator() -> TestClient {
  as_user("administrator").with_header("authorization", "Bearer {administrator_token}")
}

fn terms(correction_days: Int, extension_cap_days: Int) -> Text {
  json.object()
    .put("correction_days", correction_days)
    .put("extension_cap_days", extension_cap_days)
    .finish()
}

// ## Severities

test "only the administrator sets a severity" with scenarios {
  with_server(() => {
    guesser = anonymous().with_header("authorization", "Bearer [REDACTED]")
    expect anonymous().put("/severities/minor", terms(90, 60)).status() == 401
    expect guesser.put("/severities/minor", terms(90, 60)).status() == 401
    expect administrator().put("/severities/minor", terms(90, 60)).body
      == `{"name":"minor","correction_days":90,"extension_cap_days":60}`
  })
}

test "a severity's days are from none to ten years" with scenarios {
  with_server(() => {
    for (days, status) in [(-1, 400), (0, 200), (3_650, 200), (3_651, 400)] {
      expect administrator().put("/severities/minor", terms(days, 5)).status() == status
      expect administrator().put("/severities/minor", terms(5, days)).status() == status
    }
  })
}
