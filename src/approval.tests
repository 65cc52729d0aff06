import ./vocabulary { say }
import ./words { Words }

test "a fingerprint is refused once a cost, a trigger or a confirmation has changed" {
  var home = Vocabulary()
  home.put_action("bed", 5, [Words("bed up")])
  home.put_action("shades", 1, [Words("open the shades")])
  for phrase in ["bed up", "open the shades"] { say(edit home, phrase, [phrase]) }

  seen = show(commands.draft(home)).fingerprint
  expect Approval(home, seen, Moment.epoch()).list == commands.draft(home)

  match each(0..3) {
    0 => home.put_action("bed", 6, [Words("bed up")])
    1 => say(edit home, "bed up", ["bet up", "bet up"])
    else => say(edit home, "open the shades", ["bet up"])
  }

  for phrase in ["bed up", "open the shades"] { say(edit home, phrase, [phrase, phrase, phrase]) }

  expect Approval(home, seen, Moment.epoch()) fails error.Error { code: "list_changed", .. }
  expect Approval(home, show(commands.draft(home)).fingerprint, Moment.epoch()) succeeds
}

test "a choice of how to ask changes the fingerprint only if it changes a confirmation" {
  var home = Vocabulary()
  cost = each(1, 8)
  home.put_action("bed", cost, [Words("bed up")])
  say(edit home, "bed up", ["bed up"])
  seen = show(commands.draft(home)).fingerprint

  ask = each(vocabulary.Ask.all)
  home.choose_asking("bed", ask)
  expect (show(commands.draft(home)).fingerprint != seen) == (cost == 1 and ask is :always)
}
