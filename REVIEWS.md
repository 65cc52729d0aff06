# Reviews

## 2027-01-08, at 0126ddc

Two small bugs, and six things for the owner to decide. The first two of those matter more than
either bug.

Tried on the built server:
- 300 random fittings, about 115,000 steps in all, against a separate model in Python. They mixed
  edits, choices of `ask`, sittings, approvals, uses, corrections, noise and kills. Nothing differed.
- A stranger and the installer on 17 routes, a dismissed installer's retry, and deleted accounts
  whose names were taken again.
- 16 yeses at once, 16 copies of one keyed use at once, a retry after 12,000 other uses and a kill,
  and a question that ran out across a restart.
- Malformed `ask` and `yes` values, odd Unicode, and transcripts up to the 64 KiB limit on a request.
- 100 actions with 900 long mishearings, in Latin, Greek and Korean letters, and past the limit of
  2,000 in Korean. No request took over 0.1 s alone, or 0.4 s with 16 callers.

Tried on the simulated server: a month of daily use, and a clock that's set back.

### Bugs

1. **A lapsed question can run if the server's clock is set back.**
   - Input: with `bed-up` (cost 8) approved, Sam says "bed up". Two minutes later it's listed as
     `lapsed`, and his yes gets 409. The clock goes back 90 seconds (`move_clock(-90s)` in a scene),
     and the yes is sent again.
   - Right answer: 409 `not_asking` again. Only a use that's asking may change its state, and he had
     been told that this one was over.
   - What it did: it listed the use as `asking` again, and answered the yes with `run`.
2. **The apostrophe ʼ (U+02BC, usual in Ukrainian) isn't dropped.**
   - Input: approve "don't disturb", and say "donʼt disturb". Or list the phrase "пʼять", and answer
     its prompt with "п'ять".
   - Right answer: `run`, and `exact`. README.md says that apostrophes are dropped, and ' ’ ‘ and ´
     all are.
   - What it did: `ignored`, and `misheard`, which is a miss. It also took "donʼt disturb" and
     "don't disturb" as the phrases of two actions, where any of those four gets 409.

### For the owner to decide

Each of these was seen, and follows a ticket, the notes or a library's default.

1. **Should noise reopen every test that passed on those words?** He can now approve a command that
   has never worked for him, with no warning. `nurse` is approved as "call nurse", with the trigger
   "nurse". Ida switches it to "get the nurse", which is heard as "nurse" all four times, and passes.
   The television says "nurse", and Sam calls it noise. That only reopens the approved phrase, which
   is no longer in use, so `nurse` stays `passed`. The draft's only trigger is then "get the nurse",
   which the recognizer has never produced. He approves, and his call for the nurse is `ignored`.
2. **Should his client be signed out after 30 days?** With a use every day, `POST /uses` gave 401
   from the 30th day after signing in. Nothing at home then works until the client logs in again.
   It's the library's default, and neither README.md nor NOTES.md mentions it.
3. **Should `never` hold for an action that costs 8 or more?** The ticket says that a `never` command
   doesn't need confirmation, and runs at once. At cost 8 the choice gets 200, but the command needs
   confirmation and asks, for `costly`. This is the open question in NOTES.md.
4. **Should ten corrections rule a phrase out for good?** Ten different ones to "call nurse", which
   months of use could bring, made it `unreliable`, even after a retest. There's then no draft, so he
   can't approve a choice of `always` for any action until it's replaced or removed. An eleventh
   correction, from "lights on", got 200, but that confusion wasn't shown beside the approved list.
5. **Should a warning outlast a removal, or an approval of the same list?** Ida raised `door` from
   cost 3 to 9, so it asked. She then removed it, and "open door" ran unasked. Likewise "fan on"
   asked once Sam had called it noise, and ran unasked once he approved the unchanged list again.
6. **Should deleting a fitting also end its retries?** README.md says that it goes "with all that it
   recorded". But his own retry of a keyed use still got 201 afterwards, with the words that were
   heard, and with `run` if it had run.
