# Voice Command Fitting

An HTTP service that helps someone choose spoken home commands that their recognizer can tell apart.

The **speaker** creates a fitting and names an **installer**, who lists actions, candidate phrases
and what each action costs if it's triggered by mistake. In short sittings, the speaker says each
prompted phrase and his client submits what it heard. The service tracks mishearings, proposes
replacements and retests the phrases at risk. It ends with a command list for him to approve.
From then on his client asks the service what to do with each thing that it hears, and the mistakes
that he corrects go into the next list.

## Running it

    stet build
    tmp/main

It listens on 127.0.0.1:8080 and keeps its data in data/. `HOST`, `PORT` and `DATA` change those.
This is a whole fitting, for one action, and then its daily use:

```sh
field() { python3 -c "import json, sys; print(json.load(sys.stdin)$1)"; }
call() { curl -s -X "$2" "127.0.0.1:8080$3" -H "Authorization: Bearer $1" \
  -H 'Content-Type: application/json' -d "${4-}"; echo; }
join() { curl -s 127.0.0.1:8080/join -d "name=$1&password=a+long+password" | field "['token']"; }

sam=$(join sam) ida=$(join ida)
f=/fittings/$(call $sam POST /fittings '{"name": "Apartment"}' | field "['id']")
call $sam PUT $f/installer '{"name": "ida"}'
call $ida PUT $f/actions/bed-up '{"cost": 8, "phrases": ["Bed up", "Sit me upright"]}'

prompt=$(call $sam POST $f/sitting '{"max_prompts": 5}' | field "['prompt']['id']")
call $sam POST $f/sitting/answers '{"prompt": "'$prompt'", "heard": "bed up"}'

fingerprint=$(call $sam GET $f/draft | field "['fingerprint']")
call $sam POST $f/approval '{"fingerprint": "'$fingerprint'"}'

# The bed is costly, so this use is "asking". His yes makes it "run".
use=$(call $sam POST $f/uses '{"heard": "Bed up!"}' | field "['id']")
call $sam POST $f/uses/$use/confirmation '{"yes": true}'

# This one is "ignored", so he says what he meant.
use=$(call $sam POST $f/uses '{"heard": "bad app"}' | field "['id']")
call $sam POST $f/uses/$use/correction '{"meant": "bed-up"}'

# This one came from the television.
use=$(call $sam POST $f/uses '{"heard": "bed up"}' | field "['id']")
call $sam POST $f/uses/$use/noise
call $sam GET $f/uses
```

## Routes

`POST /join` and `POST /login` take a `name` and a `password`, and return a bearer `token`.
`POST /logout` ends the session, and `DELETE /me` deletes the account. `POST /fittings` takes a
`name` and makes the caller its speaker, and `GET /fittings` lists the caller's, 50 at a time (pass
`next` as `?from=`). The rest are under `/fittings/:id`, and give 404 to anyone who has no part in
it.

| Route | Who | Body | What it does |
|-|-|-|-|
| `GET` | Both | | Shows the fitting |
| `DELETE` | Speaker | | Deletes it, with its actions, sitting, list and uses. See "Limits" for what lingers |
| `PUT /installer` | Speaker | `name` | Names the installer |
| `DELETE /installer` | Both | | Dismisses the installer, or leaves |
| `GET /actions` | Both | | Lists each action's phrase, `ask` and status |
| `PUT /actions/:name` | Both | `cost`, `phrases` | Adds or edits an action. The cost is 1 to 10 |
| `GET /actions/:name` | Both | | Shows its mishearings, what it resembles, and replacements, best first |
| `PUT /actions/:name/phrase` | Both | `phrase` | Switches to another of its phrases |
| `PUT /actions/:name/asking` | Both | `ask` | Chooses whether it asks first: `always`, `never` or `auto` |
| `POST /actions/:name/retest` | Both | | Starts its test again |
| `DELETE /actions/:name` | Both | | Removes it |
| `POST /sitting` | Speaker | `max_prompts` | Starts a sitting, and gives the first prompt |
| `POST /sitting/answers` | Speaker | `prompt` (its id), `heard` | Records an answer, and gives the next prompt. Send `""` for silence |
| `POST /sitting/stop` | Speaker | | Ends the sitting early |
| `GET /sitting` | Both | | Shows the latest sitting, and the actions that need a replacement |
| `GET /draft` | Both | | Shows the list, once every action has passed |
| `POST /approval` | Speaker | `fingerprint` | Approves the draft that has that fingerprint |
| `GET /approval` | Both | | Shows the approved list, and any confusions found since |
| `POST /uses` | Speaker | `heard` | Says what to do with something that was heard, as a new use (201) |
| `POST /uses/:use/confirmation` | Speaker | `yes` | Answers a use that's asking |
| `POST /uses/:use/correction` | Speaker | `meant` | Says which action he wanted |
| `POST /uses/:use/noise` | Speaker | | Says that he gave no command |
| `GET /uses` | Speaker | | Lists the latest 100 uses, newest first. Each approval forgets them all |

A refusal looks like `{"error": "not_ready", "message": "…"}`. A write may be retried safely under
the same `Idempotency-Key` header.

**A sign-in lasts ten years** (3,650 days), unless it goes 30 days without a request. It also ends
with a logout or the account's deletion, and a member's 21st ends the one that was used least
recently. Its token then gets 401.

A use has an `id`, `heard`, `action`, `state`, `reasons` and `corrected`. **The client runs the
action when `POST /uses` or a confirmation returns `run`, and once for each `id`.** A retry, a
correction and the list all show that same use as `run` again. These five routes give 409
`not_approved` until there's an approved list, and 404 for a use that's no longer listed. The other
refusals are 409 `not_asking`, `already_corrected`, `not_a_mistake` (for silence, for meaning the
action that was triggered, or for calling an ignored use noise), `not_approved` for an action that
the list lacks, and `unusable_phrase` for a dropped phrase, as below.

## How it decides

- **Words.** Phrases and transcripts are put in Unicode's NFKC form and case-folded. The apostrophes
  ' ’ ‘ ´ and \` are dropped, and any other run of punctuation, symbols or spaces is one break
  between words. So "Lights, on!" is "lights on", but "Wi-Fi" isn't "WiFi", and "2" isn't "two".
  `POST /uses` reads them the same way.
- **Silence.** A transcript that has a `[` with a `]` after it, or a `<` with a `>` after it, counts
  wholly as silence, in sittings and uses alike. So does one with over 400 bytes of words. **A
  client must send any other mark for unclear talk or noise as `""`.** Otherwise "(unk)",
  "\*noise\*" or a full-width "［unk］" is read as a word, and can become a trigger. In a phrase,
  brackets are only punctuation.
- **Resemblance.** Two phrases resemble each other if they share a transcript, if they sound alike,
  or if one was misheard as something that sounds like the other. Words sound alike if at most two
  fifths of a rough phonetic spelling differs, as with "blinds up" and "bed up".
- **Tests.** A phrase has to be recognized once, or three times in a row if it resembles another or
  has been misheard. A mishearing that it has had before counts as being recognized, unless it's
  noise.
- **Status.** An action is `testing`, `passed`, `confused` (it shares a transcript with another) or
  `unreliable` (its test had three misses: silence, noise or a new mishearing). The last two aren't
  prompted. Replace a confused phrase, and replace or retest an unreliable one. A phrase is
  `unreliable` for good once 10 of its different mishearings were first recorded in sittings.
  Silence is one of those, and a mishearing that a correction recorded first isn't.
- **The list.** A command's `triggers` are its phrase and the mishearings that came more than once,
  apart from noise.
- **Asking first.** An action's `ask` decides whether its command in the draft `needs_confirmation`.
  It starts as `auto`, and lasts until it's chosen again or the action is removed. Choosing moves no
  test, and changes the fingerprint only if `needs_confirmation` changes. The home follows the
  choice once he approves a list that has it.
  - `auto`: it does if its cost is 8 or more, or is 4 or more and it resembles another.
  - `always`: it does, so the command asks, for `costly`.
  - `never`: it doesn't, so the command runs at once, unless it's `confused` or `mistaken`, or a
    sitting is open. **But an action that costs 8 or more still asks,** since a mistake would be
    costly. To stop that, lower its cost too, and approve the list.
- **Uses.** Words that trigger no approved command are `ignored`. A trigger is `run`, or is `asking`
  for each of these reasons that applies. No other edit since the approval matters.
  - `costly`: the command needs confirmation, or its action now costs 8 or more.
  - `confused`: the words are recorded as a mishearing of another approved command's phrase.
  - `mistaken`: since approving, he has corrected a use with those words, or called it noise.
  - `sitting`: a sitting is open, so he may be reading a prompt.
- **Questions.** His yes makes an asking use `run`. His no, a correction or a call of noise makes it
  `declined`. It's `lapsed` after 60 seconds, or once a later use triggers any command.
- **Corrections.** The words become one mishearing of the approved phrase that he meant, so the
  installer can then see them. If they're new for a phrase in use, three hearings become due for it
  and for any that they could be taken for, with no miss. Corrections may record 10 different
  mishearings of their own for a phrase. Past that, new words are recorded only if they make it
  share a transcript with another approved phrase that it shared none with. Otherwise the correction
  succeeds without recording them. A repeat is always counted.
- **Dropped phrases.** Correcting an `ignored` use gets 409 `unusable_phrase` if its words are a
  phrase that's on record as misheard as a trigger of an approved command other than `meant`. The
  message names such a command, and nothing changes.
- **Noise.** If the words are the command's own phrase, they only become `mistaken`. Otherwise three
  hearings also become due, with no miss, for every phrase in use that has them on record as a
  mishearing. The words are then noise for good: as any phrase's mishearing, they're no draft's
  trigger, and in a sitting they're a miss with the outcome `noise`.

## Limits

- **Sittings can still teach a dropped phrase.** If "blinds up" is heard twice at the prompt for
  "let the sun in", it becomes a trigger with no warning, though it has been heard as "bed up".
- **Words that a correction didn't record are forgotten.** If he later corrects the same words to
  another action, the two aren't shown as confused.
- **Noise can be chosen as a phrase.** Words that he called noise are still proposed as a
  replacement, with no warning. They can pass on one hearing, and run unasked once he approves.
- **Some reasons to ask don't last.** If an action's cost was raised to 8 after approval and it's
  then removed, its command stops asking for that. Any approval clears `mistaken`, even of the same
  list.
- **The apostrophe ʼ (U+02BC) is read as a letter.** So "donʼt" isn't "don't", and the two can be
  different actions' phrases. A client should send ' in its place.
- **Setting the server's clock back can reopen a question** that had timed out, and his yes then
  runs it.
- **Deleted words linger.** For a day, his retry of a keyed request gets its first reply, with the
  words that were heard and any `run`, even if the fitting has been deleted. Forgotten uses, and
  deleted fittings and accounts, stay readable in the data folder until the server next starts or
  does its daily tidying.
- **A crash can forget that a sign-in was used** in the minute before. Its 30 days then run from the
  request before that.
- **A journal that's cut short after a crash loses what was cut.** The server takes that for an
  unfinished write, and starts with only a line in the log. Other damage to it is refused.
- **Anyone may join, and so can fill the server's memory.** His commands can then get 507.

After an upgrade, what a fitting has recorded or passed stands, and an older build refuses the data.
- A sign-in from a build that gave only 30 days still ends then, so log in again once.
- A phrase that passed on a mark such as "[unk]", or on words that were then called noise, is still
  `passed`, though it may never work. Retest it. A recorded "unk" stays, as a trigger or a
  confusion, but only that word matches it, and the mark doesn't.
- Mishearings that were saved before corrections were counted apart all count as a sitting's. So a
  phrase that was unreliable for good still is.
- Words with ‘, ´ or \` that were saved before commit 3a1fc41 no longer match what's heard. Such a
  command is ignored while it shows `passed`, and such a mishearing can become another action's
  phrase with no confusion shown. Start a new fitting if one has any.

## What's proved, and what's tested

The numbers are those of the rules in NOTES.md. "No route" covers routes that are added later too.
The proofs are about this build's changes, and don't mend what an older one saved.

Proved:
1. **One meaning.** No transcript triggers two commands in a list, and there's no draft while any
   recorded transcript could mean two of its phrases. A command's triggers are exactly its phrase
   and the mishearings that came more than once, apart from silence and noise. No route saves an
   answer without its mishearing, or makes one up. None forgets a mishearing, or that it's noise,
   while the fitting exists. If two approved commands come to share a recorded transcript, they're
   shown beside the list.
2. **Retesting.** When an action gains, changes or loses its phrase, every other phrase that
   resembles the old or the new one starts its test again, and the others are left alone.
3. **Short sittings.** A sitting never holds more prompts than the number that he sent. No route
   replaces an open sitting, changes its limit or takes a prompt off its count. Each new prompt is
   for a phrase with hearings due. The waiting prompt takes his answer, whatever was heard, though
   it may count as silence.
4. **Approval.** No route lets anyone but the speaker change the approved list, or stores any list
   but the draft of that moment. An approval is made only if he sent that draft's fingerprint, which
   is a hash of the whole list as it's shown. That no two lists have the same hash rests on SHA-256.
5. **Passing.** There's a draft exactly when there are actions and all have passed, and it has a
   command for each.
   - A newly chosen phrase needs one hearing, or three if it resembles another or was ever misheard.
     No route saves it with none due.
   - While it stays in use, no route lowers what's due, except by one when he's prompted with it and
     recognized. A miss makes three due.
   - A draft's command that costs 8 or more needs confirmation. A cheaper one follows its `ask`, as
     "Asking first" says above.
6. **Privacy.** No route lets anyone but him and his installer change the actions, or read the
   actions, the sitting or the approved list. The access check lets both of them in, and refuses an
   outsider just as if there were no fittings at all. No route lets anyone but him change a sitting
   or the uses, and the check for reading the uses refuses everyone else. The installer does see the
   words of a use that he corrects, as a mishearing.
7. **Running the home.** No route saves a use as `run` unless its words trigger that action in the
   approved list. If there was a reason to ask when it was heard, it also takes his yes within 60
   seconds, by the server's clock. Only a use that's saved as asking ever changes its state, so none
   comes to run twice. One that has timed out is still saved as asking, so setting the clock back
   can reopen it. No route forgets that a trigger is `mistaken` until he next approves. A later
   command makes a question lapse. It's up to the client to act once on each `id`.
8. **Daily use leaves the list alone.** Making, answering or correcting a use never changes the
   approved list, an action's phrase or a test's misses, and never lowers what a test has due. A new
   approval leaves no use behind. A correction or a call of noise reopens just the tests that "How
   it decides" says.
9. **Choosing how to ask.** When a route changes an action's `ask`, it changes no test, cost, phrase
   or mishearing, and leaves the sitting, the approved list and the uses alone. A choice that he
   hasn't approved makes no difference to a use. No other edit changes an `ask`, and a new action
   has `auto`.
10. **Always means always.** If an action had `always` in the draft that he approved, every use that
    triggers it asks, for `costly`, whatever has happened to the action since. By 7, it's then saved
    as `run` only with his yes.
11. **Marks are silence.** Every answer and every use is taken for silence if it has a bracketed
    mark. Silence is a trigger, or is shared by two phrases, only if it's a phrase itself. That a
    phrase with no words is refused is only tested.
12. **A pass rests on triggers.** A hearing only counts if its words are from then on a trigger for
    that phrase. If a phrase in use ever loses a trigger, three hearings become due, so none of its
    earlier ones count.
13. **Corrections.** Nothing but an answer in a sitting rules a phrase out, and by 8 a
    correction adds no miss. If an accepted correction's words are another approved command's
    phrase, or are on record for it, the two share a transcript from then on, so by 1 they're shown.
    No correction of an ignored use is accepted if saying its words has been known to trigger
    another approved command than the one that he meant, and a refused correction changes nothing.

**The proofs cover what the service works out, and what a route may save. It's only tested that a
route does save what was worked out, and that its reply says the same.** So it's proved that no use
is wrongly saved as `run`, but only tested that the client is never wrongly told `run`. It's
likewise only tested that every prompt he's shown is counted, and that a retest, a choice of `ask`
and what a correction taught are saved.

The proofs trust the library's sign-in and store, and say nothing of timing. They take it as given
which words are the same and which sound alike.

Also only tested:
- How text is normalized, which words sound alike, when a phrase has been misheard in too many ways,
  that a confused or unreliable one isn't prompted, and the order of prompts and replacements.
- That the routes accept valid requests, and pass on an action's cost and phrases.
- When else a correction or a call of noise is refused, and what the refusal says.
- The order of uses and of their reasons, and that the latest 100 are kept. Random days of use are
  checked against a plain diary.
- That no route tells a stranger that a fitting exists, or a dismissed installer what has happened
  since, and that such an installer's retry is refused. No proof stops a new route from showing a
  fitting's own name and people, or whether it has a sitting or a list.
- Races, crashes and retries, in simulation. A script takes 100 actions with 900 long mishearings
  through the built server, uses every command, makes 1,000 corrections and approves the next list.
- How long a sign-in lasts.

The limits on sizes, which NOTES.md lists, are checked at run time. The rules in src/state.stet are
checked at every change as well as proved, except that the approved list is the draft, which is only
proved, and a speaker's quota of fittings, which is only checked.
