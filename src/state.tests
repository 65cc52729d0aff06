// These tests break each rule in `State.rules` on purpose. The routes never do, so nothing else
// would notice if a rule were weakened or removed.
import error
import ./commands
import ./words { Words }

fn person(name: Str) -> Person { Person { id: name, name } }

fn fitting_of(speaker: Str) -> Fitting { Fitting { name: "Home", speaker: person(speaker) } }

// Sam is the speaker of the fitting "home", and Ida is its installer.
fn sample_state() -> State {
  var state = State {}
  state.fittings.put("home", Fitting { ..fitting_of("sam"), installer: person("ida") })
  state
}

fn is_allowed(user_id: Str, make_edit: fn(edit State) fails error.Error) -> Bool {
  before = sample_state()
  var after = copy before, tx = saved_state.fake_tx(user_id, Moment.epoch())
  make_edit(edit after)
  saved_state.run_rules(before, after, edit tx)
  tx.broken_rule is none
}

test "a fitting belongs to its speaker for as long as it exists" {
  expect is_allowed("sam", state => state.remove_fitting("home"))
  expect not is_allowed("ida", state => state.remove_fitting("home"))
  expect not is_allowed("ida", state => state.fittings.put("home", fitting_of("ida")))
  expect not is_allowed("ida", state => state.fittings.put("other", fitting_of("sam")))
}

fn set_installer(edit state: State, installer: Person?) {
  state.fittings.put("home", Fitting { ..fitting_of("sam"), installer })
}

test "only the speaker edits a fitting, but its installer may leave" {
  expect is_allowed("sam", state => set_installer(edit state, person("bo")))
  expect is_allowed("ida", state => set_installer(edit state, none))
  expect not is_allowed("ida", state => set_installer(edit state, person("bo")))
  expect not is_allowed("bo", state => set_installer(edit state, none))
}

fn add_vocabulary(edit state: State) {
  state.vocabularies.put("home", Private("home", Vocabulary()))
}

test "only the speaker and the installer change the actions" {
  expect is_allowed(each("sam", "ida"), add_vocabulary)
  expect not is_allowed(each("bo", ""), add_vocabulary)
}

fn add_sitting(edit state: State) {
  state.sittings.put("home", Private("home", Sitting.start(5, Vocabulary(), "prompt")))
}

test "only the speaker starts a sitting or answers in one" {
  expect is_allowed("sam", add_sitting)
  expect not is_allowed(each("ida", "bo", ""), add_sitting)
}

fn add_approval(edit state: State) {
  var home = Vocabulary()
  home.put_action("fan", 1, [Words("fan on")])
  _ = home.hear(Words("fan on"), Words("fan on"))
  approval = Approval { list: commands.draft(home), approved_at: Moment.epoch() }
  state.approvals.put("home", Private("home", approval))
}

test "only the speaker changes the approved list" {
  expect is_allowed("sam", add_approval)
  expect not is_allowed(each("ida", "bo", ""), add_approval)
}

test "a speaker has at most 20 fittings" {
  expect is_allowed("sam", state => for i in 1..20 { state.fittings.put("{i}", fitting_of("sam")) })
  expect not is_allowed("sam", state => {
    for i in 1..21 { state.fittings.put("{i}", fitting_of("sam")) }
  })
}

test "a removed member's fittings are deleted, and nobody else's are" {
  var state = sample_state(), tx = saved_state.fake_tx("sam", Moment.epoch())
  state.fittings.put("other", fitting_of("bo"))
  add_vocabulary(edit state)
  add_sitting(edit state)
  add_approval(edit state)
  state.remove_member(edit tx, "sam")
  expect state.fittings.all().keys() == ["other"]
  expect state.vocabularies.size() == 0
    and state.sittings.size() == 0
    and state.approvals.size() == 0
}
