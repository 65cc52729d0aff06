# Reviews

## 2027-01-08, at 0126ddc

Two small bugs, and six things for the owner to decide. The first two of those matter more than
either bug.

Tried on the built server:
- 300 random fittings, about 115,000 steps in all, against a separate model in Python. They mixed
  edits, choices of `ask`, sittings, approvals, uses, corrections, noise and kills. Nothing differed.
- A stranger and the installer on 17 routes, a dismissed installer's retry, and deleted accounts
  whose names were taken again.
- 16 yeses at once, 16 copies of one keyed use at once, a retry after 12,000 other uses and a kill,
  and a question that ran out across a restart.
- Malformed `ask` and `yes` values, odd Unicode, and transcripts up to the 64 KiB limit on a request.
- 100 actions with 900 long mishearings, in Latin, Greek and Korean letters, and past the limit of
  2,000 in Korean. No request took over 0.1 s alone, or 0.4 s with 16 callers.

Tried on the simulated server: a month of daily use, and a clock that's set back.

### Bugs

1. **A lapsed question can run if the server's clock is set back.**
   - Input: with `bed-up` (cost 8) approved, Sam says "bed up". Two minutes later it's listed as
     `lapsed`, and his yes gets 409. The clock goes back 90 seconds (`move_clock(-90s)` in a scene),
     and the yes is sent again.
   - Right answer: 409 `not_asking` again. Only a use that's asking may change its state, and he had
     been told that this one was over.
   - What it did: it listed the use as `asking` again, and answered the yes with `run`.
2. **The apostrophe ʼ (U+02BC, usual in Ukrainian) isn't dropped.**
   - Input: approve "don't disturb", and say "donʼt disturb". Or list the phrase "пʼять", and answer
     its prompt with "п'ять".
   - Right answer: `run`, and `exact`. README.md says that apostrophes are dropped, and ' ’ ‘ and ´
     all are.
   - What it did: `ignored`, and `misheard`, which is a miss. It also took "donʼt disturb" and
     "don't disturb" as the phrases of two actions, where any of those four gets 409.

### For the owner to decide

Each of these was seen, and follows a ticket, the notes or a library's default.

1. **Should noise reopen every test that passed on those words?** He can now approve a command that
   has never worked for him, with no warning. `nurse` is approved as "call nurse", with the trigger
   "nurse". Ida switches it to "get the nurse", which is heard as "nurse" all four times, and passes.
   The television says "nurse", and Sam calls it noise. That only reopens the approved phrase, which
   is no longer in use, so `nurse` stays `passed`. The draft's only trigger is then "get the nurse",
   which the recognizer has never produced. He approves, and his call for the nurse is `ignored`.
2. **Should his client be signed out after 30 days?** With a use every day, `POST /uses` gave 401
   from the 30th day after signing in. Nothing at home then works until the client logs in again.
   It's the library's default, and neither README.md nor NOTES.md mentions it.
3. **Should `never` hold for an action that costs 8 or more?** The ticket says that a `never` command
   doesn't need confirmation, and runs at once. At cost 8 the choice gets 200, but the command needs
   confirmation and asks, for `costly`. This is the open question in NOTES.md.
4. **Should ten corrections rule a phrase out for good?** Ten different ones to "call nurse", which
   months of use could bring, made it `unreliable`, even after a retest. There's then no draft, so he
   can't approve a choice of `always` for any action until it's replaced or removed. An eleventh
   correction, from "lights on", got 200, but that confusion wasn't shown beside the approved list.
5. **Should a warning outlast a removal, or an approval of the same list?** Ida raised `door` from
   cost 3 to 9, so it asked. She then removed it, and "open door" ran unasked. Likewise "fan on"
   asked once Sam had called it noise, and ran unasked once he approved the unchanged list again.
6. **Should deleting a fitting also end its retries?** README.md says that it goes "with all that it
   recorded". But his own retry of a keyed use still got 201 afterwards, with the words that were
   heard, and with `run` if it had run.

## 2027-01-09, at 358a37a

One narrow bug, and five more things for the owner to decide. The first two of those matter more
than the bug. The code hasn't changed since the last review, so its bugs and questions still stand.

Tried on the built server, where the last review didn't look:
- Upgrades of data that was saved by 745d8cc and by e266043, with an open sitting, a waiting question
  and keyed retries. Only the bug below turned up. Going back to either build is refused.
- 30 kills and stops while eight speakers made about 43,000 keyed writes. Every correction was
  counted once, and every yes ran.
- Each data file cut short, emptied, removed or with a bit flipped, a second server on one folder,
  and a folder reached through a link. A damaged journal is refused. But one that's cut short after
  a kill is taken for an unfinished write, so the server starts without what was cut, and logs that.
- A stranger who fills a server of 256 MB, which took ten accounts and about a minute. In each of two
  runs, Sam's next "call nurse" got 507, and those after it ran.
- A kill just after an account is deleted, an installer's 160 fittings by pages, a key used again on
  another route, and odd JSON, action names and members' names.
- About 40,000 characters, each in four positions, to see that a prompt's own words are always read
  back unchanged. They are. README.md's example also runs as it's written.

### Bug

1. **Words with ‘, ´ or \` that were saved before 3a1fc41 no longer match what's heard.** It only
   touches a fitting that's older than that commit.
   - Input: on the build of 745d8cc, test and approve "don‘t disturb". In another fitting, have "bed
     up" misheard once as "it‘s hot". Start today's build on that data. Say "don‘t disturb" in the
     first fitting, and give `fan` the phrase "it‘s hot" in the second.
   - Right answer: `run`, since those very words passed and were approved, and the ticket for daily
     use says that existing fittings keep working. Then 409 `unusable_phrase`, by rule 1, as a new
     fitting gives after the same steps.
   - What it did: the use was `ignored`, while its action still showed `passed`. `fan` took the
     phrase, passed and was approved with no confusion shown. "It‘s hot", which is on record as a
     mishearing of "bed up", then ran `fan` unasked.

### For the owner to decide

Each of these was seen, and follows a ticket, the notes or a library's default.

1. **Should a recognizer's mark for "not understood" count as silence?** Some recognizers give a
   mark such as "[unk]" for any speech that they can't make out. It's read as the word "unk".
   "Unlock the door" (cost 7) was heard as "[unk]" all four times, and passed, with "unk" as a
   trigger. Once that was approved, "[unk]" ran `door` unasked, so any unclear talk would. And two
   phrases that each got "[unk]" once were `confused`, which is for good. README.md tells a client
   to send `""` for silence, but says nothing of such marks.
2. **Should a phrase that was replaced for a confusion come back as a trigger?** "Blinds up" is heard
   as "bed up" (cost 3), so Ida switches it to "let the sun in", and Sam approves. From habit he says
   "blinds up" twice, and corrects each to `blinds-up`. After a sitting, the draft has "blinds up" as
   a trigger again, though it was never prompted again and is on record as being heard as "bed up".
   No confusion is shown, and "bed up" runs the bed unasked. So the list invites him to say the very
   words that were dropped for moving the bed. At cost 7 the bed does ask, with `auto`.
3. **Should words that he called noise be proposed as a replacement?** The television said "nurse",
   a trigger of "call nurse", and he called it noise. The candidate "nurse" was still proposed, with
   `times_misheard` 0, and no reply about the action marks it as noise. Once chosen, it passed on
   one hearing, and after he approved, it ran unasked. NOTES.md says that such words still work as
   a phrase, but nobody is warned.
4. **Should silence be one of a phrase's 10 different mishearings?** One silence in a sitting and
   nine corrections made "call nurse" `unreliable` for good. His next correction, from "lights on",
   got 200 but wasn't recorded. README.md's rule for misses counts silence apart from mishearings.
5. **Should forgotten talk leave the disk at once?** The words of an ignored use were still readable
   in the data folder after a new approval, after deleting the fitting, and after deleting the
   account, even once the server had stopped. They were gone after its next start. README.md says
   that a fitting is deleted "with all that it recorded".
