// The draft, and his approval of it.
import tasks
import server/scenarios { kill, start }
import ./requests { approve, put_action }
import ./set_up { set_up_home, sit, with_server }

test "only the speaker approves, and only once every phrase has passed" with scenarios {
  with_server(() => {
    (sam, ida, fitting) = set_up_home()
    expect sam.get("{fitting}/draft").text_at("error") == "not_ready"
    expect sam.post("{fitting}/approval", `{"fingerprint":""}`).text_at("error") == "not_ready"
    _ = sit(sam, fitting, 20, said => said.replace("bed", "bet"))

    draft = ida.get("{fitting}/draft")
    expect draft.json_at("commands.0")
      == `{"action":"bed","cost":6,"phrase":"bed up","triggers":["bed up","bet up"],"needs_confirmation":true}`
    expect draft.json_at("commands.1.needs_confirmation") == "false"
    expect approve(ida, fitting, draft).text_at("error") == "speaker_only"
    expect sam.get("{fitting}/approval").status() == 404

    expect approve(sam, fitting, draft).status() == 200
    kill()
    start([])
    expect ida.get("{fitting}/approval").json_at("commands") == draft.json_at("commands")
  })
}

test "a list that changes as he approves it is never approved unseen" with scenarios {
  with_server(() => {
    (sam, ida, fitting) = set_up_home()
    _ = sit(sam, fitting, 20, said => said)
    draft = sam.get("{fitting}/draft")
    replies = simulate(only: [], () => tasks.map_index(2, turn => {
      if turn == 0 { return approve(sam, fitting, draft) }
      put_action(ida, fitting, "help", 1, ["call for help"])
    }))

    if replies[0].status() == 200 {
      expect sam.get("{fitting}/approval").json_at("commands") == draft.json_at("commands")
    } else {
      expect replies[0].text_at("error") == "list_changed"
      expect sam.get("{fitting}/approval").status() == 404
    }

    expect approve(sam, fitting, draft).text_at("error") == "list_changed"
  })
}

test "an approved list outlasts later changes, and shows any confusion found since" with scenarios {
  with_server(() => {
    (sam, ida, fitting) = set_up_home()
    _ = sit(sam, fitting, 20, said => said)
    draft = sam.get("{fitting}/draft")
    expect approve(sam, fitting, draft).json_at("confusions") == "[]"

    _ = ida.delete("{fitting}/actions/help")
    _ = ida.post("{fitting}/actions/blinds/retest", "")
    _ = sit(sam, fitting, 1, _ => "bed up")
    approval = sam.get("{fitting}/approval")
    expect approval.json_at("commands") == draft.json_at("commands")
    expect approval.json_at("confusions") == `[{"actions":["bed","blinds"],"transcript":"bed up"}]`
    expect approve(sam, fitting, draft).text_at("error") == "not_ready"
  })
}
