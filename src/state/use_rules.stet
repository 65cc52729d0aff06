// The rules on daily use, and on the choices of how an action asks there.
part of state

fn check_daily_use(before: State, after: State, edit tx: Tx) {
  list_is_followed =
    tx.keeps_rule("a use runs once, as the approved list says", follows_list(before, after, tx.now))
  proved require list_is_followed

  uses_are_forgotten =
    tx.keeps_rule("a new approval forgets every use", forgets_uses(before, after))
  proved require uses_are_forgotten

  tests_stand = tx.keeps_rule("daily use takes no hearing off a test", spares_tests(before, after))
  proved require tests_stand

  choice_stands_alone =
    tx.keeps_rule("choosing how to ask changes nothing else", only_chooses(before, after))
  proved require choice_stands_alone
}

fn follows_list(before: State, after: State, time: Moment) -> Bool {
  after.use_logs.all_changes(before.use_logs, (id, was, now) => {
    empty = UseLog()
    later = contents(id, now) else return true

    // Emptying the log forgets which triggers are `mistaken`, and only an approval may do that.
    if later == empty { return after.was_approved_at(id, time) }

    later.may_follow(contents(id, was) else empty, situation_in(before, id, time) else return false)
  })
}

// An approval is stamped with the time of its change. That's tested, and not whether its row has
// changed, since approving one list twice in the same instant leaves the row as it was.
fn State.was_approved_at(self, id: Str, time: Moment) -> Bool {
  contents(id, @approvals.get(id))?.approved_at == time
}

// The route works this out too. So that the rule checks it, this doesn't call `Sitting.is_open`.
fn situation_in(state: State, id: Str, now: Moment) -> Situation? {
  Situation {
    approved: (try contents(id, state.approvals.get(id))).list,
    home: contents(id, state.vocabularies.get(id)) else Vocabulary(),
    is_sitting_open: contents(id, state.sittings.get(id)) is some(latest) and latest.ending is none,
    now,
  }
}

// By this rule, a change that leaves any use on record hasn't touched the approved list.
// It's `inline` so that it can be proved of the loop in `State.remove_member`.
inline fn forgets_uses(before: State, after: State) -> Bool {
  after.approvals.all_changes(before.approvals, (id, _, _) => {
    (contents(id, after.use_logs.get(id)) else return true) == UseLog()
  })
}

fn spares_tests(before: State, after: State) -> Bool {
  after.use_logs.all_changes(before.use_logs, (id, _, _) => {
    earlier = contents(id, before.vocabularies.get(id)) else return true
    vocabulary.keeps_tests(earlier, contents(id, after.vocabularies.get(id)) else return true)
  })
}

fn only_chooses(before: State, after: State) -> Bool {
  after.vocabularies.all_changes(before.vocabularies, (id, was, now) => {
    earlier = contents(id, was) else return true
    later = contents(id, now) else return true
    vocabulary.keeps_asks(earlier, later)
      or (vocabulary.keeps_all_but_asks(earlier, later)
        and contents(id, after.sittings.get(id)) == contents(id, before.sittings.get(id))
        and contents(id, after.approvals.get(id)) == contents(id, before.approvals.get(id))
        and contents(id, after.use_logs.get(id)) == contents(id, before.use_logs.get(id)))
  })
}
