// Creating a fitting, and who takes part in it.
import server/scenarios { anonymous, wait }
import ./requests { create_fitting, hire, sign_up }
import ./set_up { new_fitting, with_server }

test "whoever creates a fitting is its speaker" with scenarios {
  with_server(() => {
    sam = sign_up("sam")
    expect sam.post("/fittings", `{"name":"Apartment"}`).text_at("speaker") == "sam"
    expect sam.post("/fittings", `{"name":" "}`).status() == 400
    expect anonymous().post("/fittings", `{"name":"Apartment"}`).status() == 401
  })
}

test "an installer sees a fitting from being hired until being dismissed or leaving"
    with scenarios {
  with_server(() => {
    (sam, ida) = (sign_up("sam"), sign_up("ida"))
    fitting = create_fitting(sam)
    expect ida.get(fitting).status() == 404
    expect hire(ida, fitting, "ida").status() == 404
    expect hire(sam, fitting, "nobody").status() == 400
    expect hire(sam, fitting, "sam").status() == 400

    for remover in [sam, ida] {
      expect hire(sam, fitting, "ida").text_at("installer") == "ida"
      expect ida.get("/fittings").text_at("fittings.0.speaker") == "sam"
      expect hire(ida, fitting, "ida").status() == 403
      expect ida.delete(fitting).status() == 403
      expect remover.delete("{fitting}/installer").status() == 204
      expect ida.get(fitting).status() == 404
      expect ida.get("/fittings").int_at("fittings.size") == 0
    }

    expect sam.delete(fitting).status() == 204
    expect sam.get(fitting).status() == 404
  })
}

pub fn install_for_three_speakers() {
  (cy, di, ed, flo) = (sign_up("cy"), sign_up("di"), sign_up("ed"), sign_up("flo"))
  for speaker in [cy, di, ed] {
    for _ in 0..20 { _ = new_fitting(speaker, flo, []) }
  }

  expect cy.post("/fittings", `{"name":"One more"}`).status() == 409

  first = flo.get("/fittings")
  expect first.int_at("fittings.size") == 50
  second = flo.get("/fittings?from={first.text_at("next")}")
  expect second.int_at("fittings.size") == 10 and second.json_at("next") == "null"

  expect cy.delete("/me").status() == 204
  wait(1m)
  left = flo.get("/fittings")
  expect left.int_at("fittings.size") == 40 and left.json_at("next") == "null"
}

test "a speaker has 20 fittings at most, and an installer's are listed 50 at a time"
    with scenarios {
  with_server(() => install_for_three_speakers())
}
