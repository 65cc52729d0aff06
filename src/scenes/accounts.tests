// Signing in, and deleting an account.
import server/scenarios { day, kill, start, wait }
import ./requests { create_fitting, hire, sign_up }
import ./set_up { with_server }

test "an old session needs the password to delete the account" with scenarios {
  with_server(() => {
    sam = sign_up("sam")
    wait(day)
    expect sam.delete("/me").status() == 403
    expect sam.call("DELETE", "/me", `{"password":"sam password"}`).status() == 204
  })
}

test "a sign-in that's in use lasts ten years" with scenarios {
  set_time_limit(120s)
  with_server(() => {
    sam = sign_up("sam")
    for _ in 0..146 {
      wait(25 * day - 1s, jumps: 1)
      expect sam.get("/fittings").status() == 200
    }

    wait(1h)
    expect sam.get("/fittings").status() == 401
  })
}

test "a sign-in ends after 30 days without a request, and a restart makes no difference"
    with scenarios {
  with_server(() => {
    sam = sign_up("sam")
    is_killed = each(true, false)
    for _ in 0..3 {
      wait(30 * day - 1h)
      expect sam.get("/fittings").status() == 200
      if is_killed {
        wait(61s)  // The library saves when a sign-in was last used once a minute, and on stopping.
        kill()
      }

      start([])
    }

    wait(30 * day + 1h)
    expect sam.get("/fittings").status() == 401
  })
}

test "a fitting outlasts its installer's account" with scenarios {
  with_server(() => {
    (sam, ida) = (sign_up("sam"), sign_up("ida"))
    fitting = create_fitting(sam)
    _ = hire(sam, fitting, "ida")
    expect ida.delete("/me").status() == 204
    wait(1m)
    expect sam.get(fitting).json_at("installer") == "null"
  })
}
