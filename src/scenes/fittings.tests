// Creating a fitting, and who takes part in it.
import server/scenarios { anonymous }
import ./requests { create_fitting, hire, sign_up }
import ./set_up { with_server }

test "whoever creates a fitting is its speaker" with scenarios {
  with_server(() => {
    sam = sign_up("sam")
    expect sam.post("/fittings", `{"name":"Apartment"}`).text_at("speaker") == "sam"
    expect sam.post("/fittings", `{"name":" "}`).status() == 400
    expect anonymous().post("/fittings", `{"name":"Apartment"}`).status() == 401
  })
}

test "an installer sees a fitting from being hired until being dismissed or leaving"
    with scenarios {
  with_server(() => {
    (sam, ida) = (sign_up("sam"), sign_up("ida"))
    fitting = create_fitting(sam)
    expect ida.get(fitting).status() == 404
    expect hire(ida, fitting, "ida").status() == 404
    expect hire(sam, fitting, "nobody").status() == 400
    expect hire(sam, fitting, "sam").status() == 400

    for remover in [sam, ida] {
      expect hire(sam, fitting, "ida").text_at("installer") == "ida"
      expect ida.get("/fittings").text_at("fittings.0.speaker") == "sam"
      expect hire(ida, fitting, "ida").status() == 403
      expect ida.delete(fitting).status() == 403
      expect remover.delete("{fitting}/installer").status() == 204
      expect ida.get(fitting).status() == 404
      expect ida.get("/fittings").int_at("fittings.size") == 0
    }

    expect sam.delete(fitting).status() == 204
    expect sam.get(fitting).status() == 404
  })
}
