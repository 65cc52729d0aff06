// These tests run the real server on a simulated network, disk and clock.
import json
import server/access_test { Customer }
import server/request_search
import server/scenarios { Reply, TestClient, anonymous, as_user, day, kill, start, wait }

fn with_server(scenario: fn()) { scenarios.run(main, scenario) }

fn sign_up(name: Str) -> TestClient {
  as_user(name).with_login(anonymous().post("/join", "name={name}&password={name}+password", :form))
}

fn log_in(name: Str) -> TestClient {
  as_user(name)
    .with_login(anonymous().post("/login", "name={name}&password={name}+password", :form))
}

// Returns the new fitting's path.
fn create_fitting(speaker: TestClient) -> Text {
  reply = speaker.post("/fittings", json.object().put("name", "{speaker.name}'s home").finish())
  "/fittings/{reply.text_at("id")}"
}

test "whoever creates a fitting is its speaker" with scenarios {
  with_server(() => {
    sam = sign_up("sam")
    expect sam.post("/fittings", `{"name":"Apartment"}`).text_at("speaker") == "sam"
    expect sam.post("/fittings", `{"name":" "}`).status() == 400
    expect anonymous().post("/fittings", `{"name":"Apartment"}`).status() == 401
  })
}

test "an old session needs the password to delete the account" with scenarios {
  with_server(() => {
    sam = sign_up("sam")
    wait(day)
    expect sam.delete("/me").status() == 403
    expect sam.call("DELETE", "/me", `{"password":"sam password"}`).status() == 204
  })
}

// The next tests find each route by themselves, starting from what this sets up.
fn set_up_customer(name: Str) -> Customer {
  (speaker, spare) = (sign_up(name), log_in(name))
  _ = create_fitting(speaker)
  Customer { people: [speaker], leavers: [(spare, spare.new_request("POST", "/logout", ""))] }
}

test "each route keeps customers apart" with scenarios {
  set_time_limit(5m)
  access_test.run(with_server, set_up_customer)
}

test "no sequence of requests breaks a rule" (seed: request_search.Seed) with scenarios {
  request_search.run(with_server, seed, set_up_customer)
}
