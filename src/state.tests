// These tests break each rule in `State.rules` on purpose. The routes never do, so nothing else
// would notice if a rule were weakened or removed.
import error
import ./words { Words }

fn person(name: Str) -> Person { Person { id: name, name } }

fn fitting_of(speaker: Str) -> Fitting { Fitting { name: "Home", speaker: person(speaker) } }

// Sam is the speaker of the fitting "home", and Ida is its installer.
fn sample_state() -> State {
  var state = State {}
  state.fittings.put("home", Fitting { ..fitting_of("sam"), installer: person("ida") })
  state
}

// The name of the rule that the edit breaks, or "" if it's allowed.
fn broken_rule<E>(before: State, user_id: Str, make_edit: fn(edit State) fails E) -> Text {
  var after = copy before, tx = saved_state.fake_tx(user_id, Moment.epoch())
  make_edit(edit after)
  saved_state.run_rules(before, after, edit tx)
  "{tx.broken_rule else return ""}"
}

fn is_allowed(user_id: Str, make_edit: fn(edit State) fails error.Error) -> Bool {
  broken_rule(sample_state(), user_id, make_edit) == ""
}

test "a fitting belongs to its speaker for as long as it exists" {
  expect is_allowed("sam", state => state.remove_fitting("home"))
  expect not is_allowed("ida", state => state.remove_fitting("home"))
  expect not is_allowed("ida", state => state.fittings.put("home", fitting_of("ida")))
  expect not is_allowed("ida", state => state.fittings.put("other", fitting_of("sam")))
}

fn set_installer(edit state: State, installer: Person?) {
  state.fittings.put("home", Fitting { ..fitting_of("sam"), installer })
}

test "only the speaker edits a fitting, but its installer may leave" {
  expect is_allowed("sam", state => set_installer(edit state, person("bo")))
  expect is_allowed("ida", state => set_installer(edit state, none))
  expect not is_allowed("ida", state => set_installer(edit state, person("bo")))
  expect not is_allowed("bo", state => set_installer(edit state, none))
}

fn add_vocabulary(edit state: State) {
  state.vocabularies.put("home", Private("home", Vocabulary()))
}

test "only the speaker and the installer change the actions" {
  expect is_allowed(each("sam", "ida"), add_vocabulary)
  expect not is_allowed(each("bo", ""), add_vocabulary)
}

fn add_sitting(edit state: State) {
  state.sittings.put("home", Private("home", Sitting.start(5, Vocabulary(), "prompt")))
}

test "only the speaker starts a sitting or answers in one" {
  expect is_allowed("sam", add_sitting)
  expect not is_allowed(each("ida", "bo", ""), add_sitting)
}

fn add_approval(edit state: State) { approve_fan(edit state, 1) }

fn approve_fan(edit state: State, cost: Int) {
  var home = Vocabulary()
  home.put_action("fan", cost, [Words("fan on")])
  _ = home.hear(Words("fan on"), Words("fan on"))
  seen = approval.show(commands.draft(home)).fingerprint
  state.approvals.put("home", Private("home", Approval(home, seen, Moment.epoch())))
}

test "only the speaker changes the approved list" {
  expect is_allowed("sam", add_approval)
  expect not is_allowed(each("ida", "bo", ""), add_approval)
}

fn add_use_log(edit state: State) { state.use_logs.put("home", Private("home", UseLog())) }

fn State.home(self) -> Vocabulary {
  contents("home", @vocabularies.get("home")) else Vocabulary()
}

fn State.sitting(self) -> Sitting {
  contents("home", @sittings.get("home")) else panic("there's no sitting")
}

fn State.save_home(edit self, take home: Vocabulary) {
  @vocabularies.put("home", Private("home", home))
}

fn State.save_sitting(edit self, take latest: Sitting) {
  @sittings.put("home", Private("home", latest))
}

// Answers the waiting prompt, as the route does.
fn State.answer(edit self, heard: Str) {
  var home = @home(), latest = @sitting()
  _ = latest.answer(edit home, "prompt", Words(heard), "prompt")
  @save_home(home)
  @save_sitting(latest)
}

fn untested_home() -> Vocabulary {
  var home = Vocabulary()
  home.put_action("bed", 6, [Words("bed up")])
  home
}

// Sam is partway through a sitting of five prompts, in which "bed up" was heard as each of `heard`.
fn mid_sitting(heard: [Str]) -> State {
  var state = sample_state()
  state.save_home(untested_home())
  state.save_sitting(Sitting.start(5, state.home(), "prompt"))
  for transcript in heard { state.answer(transcript) }

  state
}

test "a fitting's rows last just as long as it does" {
  var before = mid_sitting([])
  add_approval(edit before)
  add_use_log(edit before)
  expect broken_rule(before, "sam", state => state.remove_fitting("home")) == ""

  slip = each(0..7)
  broken = broken_rule(before, "sam", state => match slip {
    0 => state.vocabularies.remove("home")
    1 => state.sittings.remove("home")
    2 => state.approvals.remove("home")
    3 => state.fittings.remove("home")
    4 => state.vocabularies.put("home", Private("other", state.home()))
    5 => state.use_logs.remove("home")
    else => state.sittings.put("home", Private("other", state.sitting()))
  })

  expect broken == "a fitting's rows last just as long as it does"
}

test "no mishearing is forgotten" {
  before = mid_sitting(["bet up", "", "bet up"])
  expect broken_rule(before, "sam", state => state.answer("bet up")) == ""

  emptier =
    each(Vocabulary(), mid_sitting(["bet up", "bet up"]).home(), mid_sitting(["bet up", ""]).home())
  expect broken_rule(before, "sam", state => state.save_home(emptier))
    == "no mishearing is forgotten"
}

test "no noise is forgotten" {
  var before = mid_sitting(["bet up", "bet up"])
  trusting = before.home()
  var home = copy trusting
  home.call_noise(Words("bed up"), Words("bet up"))
  before.save_home(home)
  expect broken_rule(before, "sam", state => state.save_home(trusting))
    == "no mishearing is forgotten"
}

test "an open sitting keeps its limit and its count" {
  rule = "an open sitting keeps its limit and its count"
  var before = mid_sitting(["bet up"])
  (fresh, longer) =
    (Sitting.start(5, before.home(), "prompt"), Sitting.start(6, before.home(), "prompt"))
  expect broken_rule(before, "sam", state => state.save_sitting(fresh)) == rule
  expect broken_rule(mid_sitting([]), "sam", state => state.save_sitting(longer)) == rule

  // Once it's stopped he may start another, but it can't be opened again.
  open = before.sitting()
  var stopped = copy open
  stopped.stop()
  expect broken_rule(before, "sam", state => state.save_sitting(stopped)) == ""
  before.save_sitting(stopped)
  expect broken_rule(before, "sam", state => state.save_sitting(longer)) == ""
  expect broken_rule(before, "sam", state => state.save_sitting(open)) == rule
}

test "an answer is saved with its mishearing" {
  before = mid_sitting(["bet up"])
  heard = each("bed up", "bet up", "head up", "")
  expect broken_rule(before, "sam", state => state.answer(heard)) == ""

  broken = broken_rule(before, "sam", state => {
    state.answer(heard)
    state.save_home(before.home())
  })

  expect broken == if heard == "bed up" { "" } else { "an answer is saved with its mishearing" }
}

test "an answer can't be skipped over by the next one" {
  broken = broken_rule(mid_sitting([]), "sam", state => for _ in 0..2 { state.answer("") })
  expect broken == "an open sitting keeps its limit and its count"
}

fn State.hear(edit self, phrase: Str, heard: Str) {
  var home = @home()
  _ = home.hear(Words(phrase), Words(heard))
  @save_home(home)
}

test "only an answer moves a test along, and only that or a correction adds a mishearing" {
  before = mid_sitting(["bet up"])
  slip = each(0..7)
  broken = broken_rule(before, "sam", state => match slip {
    0 => state.hear("bed up", "bed up")
    1 => state.hear("bed up", "head up")

    // One answer counts twice.
    2 | 3 => {
      heard = if slip == 2 { "bed up" } else { "head up" }
      state.answer(heard)
      state.hear("bed up", heard)
    }

    // A miss counts as a recognition.
    4 => {
      state.answer("")
      state.hear("bed up", "bed up")
    }

    // A new phrase passes unspoken, or on the strength of an answer for another.
    else => {
      if slip == 6 { state.answer("bed up") }
      var home = state.home()
      home.put_action("fan", 1, [Words("fan on")])
      state.save_home(home)
      state.hear("fan on", "fan on")
    }
  })

  expect broken
    == "only an answer moves a test along, and only that or a correction adds a mishearing"
}

fn State.log(self) -> UseLog { contents("home", @use_logs.get("home")) else UseLog() }

fn State.save_log(edit self, take log: UseLog) { @use_logs.put("home", Private("home", log)) }

fn State.list(self) -> CommandList {
  (contents("home", @approvals.get("home")) else panic("there's no list")).list
}

fn State.situation(self) -> Situation {
  situation_in(self, "home", Moment.epoch()) else panic("there's no list")
}

// Makes a use, as the route does. Its id is what was heard.
fn State.use(edit self, heard: Str) {
  var log = @log()
  _ = log.hear(heard, Words(heard), @situation())
  @save_log(log)
}

fn State.correct(edit self, id: Str, meant: Str) {
  var log = @log(), home = @home()
  _ = log.correct(edit home, @list(), id, meant, Moment.epoch())
  @save_log(log)
  @save_home(home)
}

// Sam has approved a list with only "fan on", and each of `heard` has been a use.
fn in_daily_use(heard: [Str]) -> State {
  var state = sample_state(), home = Vocabulary()
  add_approval(edit state)
  home.put_action("fan", 1, [Words("fan on")])
  state.save_home(home)
  for words in heard { state.use(words) }

  state
}

test "only the speaker changes the uses" {
  expect broken_rule(in_daily_use([]), "sam", state => state.use("fan on")) == ""
  expect broken_rule(in_daily_use([]), each("ida", "bo", ""), state => state.use("fan on"))
    == "only the speaker changes the uses"
}

test "a correction adds its own mishearing, once" {
  before = in_daily_use(["van on", "hello"])
  expect broken_rule(before, "sam", state => state.correct("van on", "fan")) == ""

  broken = broken_rule(before, "sam", state => {
    state.correct("van on", "fan")
    var home = state.home()
    home.correct(Words("fan on"), Words(each("van on", "hello")), [])
    state.save_home(home)
  })

  expect broken
    == "only an answer moves a test along, and only that or a correction adds a mishearing"
}

// A log whose one use is "fan on", as it would be judged in `situation`.
fn fan_log(situation: Situation) -> UseLog {
  var log = UseLog()
  _ = log.hear("fan on", Words("fan on"), situation)
  log
}

test "a use runs once, as the approved list says" {
  rule = "a use runs once, as the approved list says"
  var before = in_daily_use([])
  ran = fan_log(before.situation())
  before.save_sitting(Sitting.start(5, before.home(), "prompt"))
  asking = fan_log(before.situation())
  expect broken_rule(before, "sam", state => state.save_log(asking)) == ""
  expect broken_rule(before, "sam", state => state.save_log(ran)) == rule
  expect broken_rule(sample_state(), "sam", state => state.save_log(ran)) == rule

  // A question that has its answer isn't asked again, and doesn't get another.
  var confirmed = copy asking, declined = copy asking
  _ = confirmed.confirm("fan on", true, Moment.epoch())
  _ = declined.confirm("fan on", false, Moment.epoch())
  before.save_log(asking)
  expect broken_rule(before, "sam", state => state.save_log(confirmed)) == ""
  (answered, changed) = each((confirmed, asking), (declined, confirmed))
  before.save_log(answered)
  expect broken_rule(before, "sam", state => state.save_log(changed)) == rule
}

test "a question doesn't run once it has lapsed" {
  var before = in_daily_use([])
  long_ago = Moment.epoch() - 60s
  var log = fan_log(Situation { ..before.situation(), is_sitting_open: true, now: long_ago })
  before.save_log(log)
  _ = log.confirm("fan on", true, long_ago)
  expect broken_rule(before, "sam", state => state.save_log(log))
    == "a use runs once, as the approved list says"
}

test "a new approval forgets every use" {
  before = in_daily_use(["fan on"])
  forgets = each(true, false)
  broken = broken_rule(before, "sam", state => {
    approve_fan(edit state, 2)
    if forgets { add_use_log(edit state) }
  })

  expect broken == if forgets { "" } else { "a new approval forgets every use" }
}

test "only an approval empties the uses" {
  var before = in_daily_use(["fan on"])
  seen = approval.show(before.list()).fingerprint
  var home = before.home()
  _ = home.hear(Words("fan on"), Words("fan on"))
  before.approvals.put("home", Private("home", Approval(home, seen, Moment.epoch() - 1s)))
  expect broken_rule(before, "sam", add_use_log) == "a use runs once, as the approved list says"
}

test "daily use takes no hearing off a test" {
  var before = in_daily_use([])
  before.save_sitting(Sitting.start(5, before.home(), "prompt"))
  broken = broken_rule(before, "sam", state => {
    state.use("fan on")
    state.answer("fan on")
  })

  expect broken == "daily use takes no hearing off a test"
}

fn State.choose_always(edit self) {
  var home = @home()
  home.choose_asking("fan", :always)
  @save_home(home)
}

test "choosing how to ask changes nothing else" {
  before = in_daily_use([])
  expect broken_rule(before, "ida", state => state.choose_always()) == ""

  slip = each(0..5)
  broken = broken_rule(before, "sam", state => {
    state.choose_always()
    var home = state.home()
    match slip {
      0 => home.retest("fan")
      1 => home.put_action("fan", 8, [Words("fan on")])
      2 => add_sitting(edit state)
      3 => approve_fan(edit state, 2)
      else => state.use("fan on")
    }

    state.save_home(home)
  })

  expect broken == "choosing how to ask changes nothing else"
}

test "a speaker has at most 20 fittings" {
  expect is_allowed("sam", state => for i in 1..20 { state.fittings.put("{i}", fitting_of("sam")) })
  expect not is_allowed("sam", state => {
    for i in 1..21 { state.fittings.put("{i}", fitting_of("sam")) }
  })
}

test "a removed member's fittings are deleted, and nobody else's are" {
  var state = sample_state(), tx = saved_state.fake_tx("sam", Moment.epoch())
  state.fittings.put("other", fitting_of("bo"))
  add_vocabulary(edit state)
  add_sitting(edit state)
  add_approval(edit state)
  add_use_log(edit state)
  state.remove_member(edit tx, "sam")
  expect state.fittings.all().keys() == ["other"]
  expect state.vocabularies.size() == 0
    and state.sittings.size() == 0
    and state.approvals.size() == 0
    and state.use_logs.size() == 0
}
