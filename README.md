# Voice Command Fitting

This HTTP service helps someone who runs his home by voice to choose commands that his speech
recognizer can tell apart, so that "blinds up" doesn't move the bed. It handles no sound. A client
program sends it the words that the recognizer heard, and runs the home.

The person who gives the commands is the **speaker**. His search for good ones is a **fitting**, and
he may name an **installer** to help. A fitting goes like this.

1. The installer lists the **actions**, such as raising the bed. Each has some candidate
   **phrases**, and a **cost** from 1 to 10 that says how bad it is to run it by mistake.
2. In short **sittings**, the speaker says each phrase that he's prompted with. Anything else that's
   heard is recorded as a **mishearing**. A phrase has **passed** once it's recognized often enough.
3. When every phrase has passed, the service offers a **draft** list with one command for each
   action. A command's **triggers** are the words that will run it. Only the speaker can approve it.
4. From then on, each thing that's heard at home is a **use**. The service tells the client to run
   an action, to ask him first or to ignore it. The mistakes that he corrects go into the next
   draft.

## Try it

Build the server and start it.

    stet build
    tmp/main

It listens on 127.0.0.1:8080 and keeps its data in data/. The variables `HOST`, `PORT` and `DATA`
change those. Run this in another terminal, once for each empty data folder. It needs curl and
Python. Each reply is shown after `#>`, with `…` for a value that varies.

```sh
call() {
  reply=$(curl -s -X "$2" "127.0.0.1:8080$3" -H "Authorization: Bearer $1" \
    -H 'Content-Type: application/json' -d "${4-}")
  echo "$reply"
}
field() { echo "$reply" | python3 -c "import json, sys; print(json.load(sys.stdin)$1)"; }
join() {
  reply=$(curl -s 127.0.0.1:8080/join -d "name=$1&password=a+long+password")
  field "['token']"
}

# Sam creates a fitting, and names Ida as its installer.
sam=$(join sam) ida=$(join ida)
call $sam POST /fittings '{"name": "Apartment"}'
#> {"id":"…","name":"Apartment","speaker":"sam","installer":null}
f=/fittings/$(field "['id']")
call $sam PUT $f/installer '{"name": "ida"}'
#> {"id":"…","name":"Apartment","speaker":"sam","installer":"ida"}

# Ida lists an action. Its first phrase has to be recognized once.
call $ida PUT $f/actions/bed-up '{"cost": 8, "phrases": ["Bed up", "Sit me upright"]}'
#> {"name":"bed-up","cost":8,"phrases":["bed up","sit me upright"],"phrase":"bed up","ask":"auto","status":"testing","repeats_due":1}

# Sam starts a sitting and says its prompt, which is heard exactly.
call $sam POST $f/sitting '{"max_prompts": 5}'
#> {"max_prompts":5,"prompts_given":1,"prompt":{"id":"…","action":"bed-up","phrase":"bed up"},"ended":null,"needs_replacement":[]}
prompt=$(field "['prompt']['id']")
call $sam POST $f/sitting/answers '{"prompt": "'$prompt'", "heard": "bed up"}'
#> {"outcome":"exact","max_prompts":5,"prompts_given":1,"prompt":null,"ended":"nothing_to_test","needs_replacement":[]}

# He reads the draft, and approves it by sending its fingerprint.
call $sam GET $f/draft
#> {"fingerprint":"…","commands":[{"action":"bed-up","cost":8,"phrase":"bed up","triggers":["bed up"],"needs_confirmation":true}]}
fingerprint=$(field "['fingerprint']")
call $sam POST $f/approval '{"fingerprint": "'$fingerprint'"}'
#> {"approved_at":"…","fingerprint":"…","commands":[{"action":"bed-up","cost":8,"phrase":"bed up","triggers":["bed up"],"needs_confirmation":true}],"confusions":[]}

# At home, the bed is costly, so it only runs after his yes.
call $sam POST $f/uses '{"heard": "Bed up!"}'
#> {"id":"…","heard":"bed up","action":"bed-up","state":"asking","reasons":["costly"],"corrected":false}
call $sam POST $f/uses/$(field "['id']")/confirmation '{"yes": true}'
#> {"id":"…","heard":"bed up","action":"bed-up","state":"run","reasons":["costly"],"corrected":false}

# This time he's misheard, so he says what he meant.
call $sam POST $f/uses '{"heard": "bad app"}'
#> {"id":"…","heard":"bad app","action":null,"state":"ignored","reasons":[],"corrected":false}
call $sam POST $f/uses/$(field "['id']")/correction '{"meant": "bed-up"}'
#> {"id":"…","heard":"bad app","action":null,"state":"ignored","reasons":[],"corrected":true}
```

## What a client must do

- **Run an action when `POST /uses` or a confirmation returns `run`, and only once for each `id`.**
  A retry, a correction and the list of uses all show that same use as `run` again.
- **Send `""` for silence, and for unclear talk or noise.** Marks in brackets, such as "[unk]" and
  "\<noise>", are taken for silence too. Any other, such as "(unk)", "\*noise\*" or a full-width
  "［unk］", is read as a word, and can become a trigger.
- **Send ' in place of ʼ (U+02BC),** which is read as a letter. Otherwise "donʼt" isn't "don't", and
  the two can be different actions' phrases.
- **Retry a write under the same `Idempotency-Key` header.** For a day, that gets the first reply,
  even if things have changed since. After that it's a new request.
- **Log in again after a 401.** A sign-in lasts ten years (3,650 days), unless it goes 30 days
  without a request. It also ends with a logout or the account's deletion, and a member's 21st ends
  the one that was used least recently.

## Routes

`POST /join` and `POST /login` take a `name` and a `password`, and return a bearer `token`.
`POST /logout` ends the sign-in, and `DELETE /me` deletes the account. `POST /fittings` takes a
`name` and makes the caller its speaker. `GET /fittings` lists the caller's fittings, 50 at a time,
and takes the last reply's `next` as `?from=`.

The other routes are under `/fittings/:id`, and give 404 to anyone who has no part in that fitting.

| Route | Who | Body | What it does |
|-|-|-|-|
| `GET` | Both | | Shows the fitting |
| `DELETE` | Speaker | | Deletes it, with its actions, sitting, list and uses |
| `PUT /installer` | Speaker | `name` | Names the installer |
| `DELETE /installer` | Both | | Dismisses the installer, or leaves |
| `GET /actions` | Both | | Lists each action's phrase, `ask` and status |
| `PUT /actions/:name` | Both | `cost`, `phrases` | Adds or edits an action |
| `GET /actions/:name` | Both | | Shows its mishearings, what it resembles, and replacements, best first |
| `PUT /actions/:name/phrase` | Both | `phrase` | Switches to another of its phrases |
| `PUT /actions/:name/asking` | Both | `ask` | Chooses whether it asks first |
| `POST /actions/:name/retest` | Both | | Restarts its test |
| `DELETE /actions/:name` | Both | | Removes it |
| `POST /sitting` | Speaker | `max_prompts` | Starts a sitting, and gives the first prompt |
| `POST /sitting/answers` | Speaker | `prompt` (its id), `heard` | Records an answer, and gives the next prompt |
| `POST /sitting/stop` | Speaker | | Ends the sitting early |
| `GET /sitting` | Both | | Shows the latest sitting, and the actions that need a replacement |
| `GET /draft` | Both | | Shows the draft, once every action has passed |
| `POST /approval` | Speaker | `fingerprint` | Approves the draft, and forgets every use |
| `GET /approval` | Both | | Shows the approved list, and any confusions found since |
| `POST /uses` | Speaker | `heard` | Says what to do with something that was heard, as a new use (201) |
| `POST /uses/:use/confirmation` | Speaker | `yes` | Answers a use that's asking |
| `POST /uses/:use/correction` | Speaker | `meant` | Says which action he wanted |
| `POST /uses/:use/noise` | Speaker | | Says that he gave no command |
| `GET /uses` | Speaker | | Lists the latest 100 uses, newest first |

A refusal looks like `{"error": "not_ready", "message": "…"}`. The routes for uses give 404 for one
that's no longer listed. Their other refusals are 409s.

| Error | When |
|-|-|
| `not_approved` | There's no approved list, or it lacks the action that he meant |
| `not_asking` | The use isn't waiting for a yes or a no |
| `already_corrected` | The use has been corrected or called noise before |
| `not_a_mistake` | He corrects silence, means the action that was triggered, or calls an ignored use noise |
| `unusable_phrase` | He corrects an ignored use whose words are a phrase that has been misheard as a trigger of another approved command than the one that he meant. The message names that command, and nothing changes |

## How it decides

**Words.** Case and punctuation make no difference, so "Lights, on!" is "lights on". But "Wi-Fi"
isn't "WiFi", and "2" isn't "two". A transcript is wholly silence if it has a `[` with a `]` after
it, a `<` with a `>` after it, or over 400 bytes of words.

**Resemblance.** Two phrases are **confused** if one was ever heard as the other, or both as the
same words. They **resemble** each other if they're confused, if they sound alike, or if one was
misheard as something that sounds like the other.

**Tests.** A phrase has to be recognized once, or three times in a row if it resembles another or
has been misheard. A mishearing that it has had before counts as being recognized. Silence, noise or
a new mishearing is a **miss**, and makes three hearings due. A test is also set back in two ways.
- It's **restarted** by a retest, or when a phrase that resembles it comes or goes. Three hearings
  are due, and its misses are forgiven.
- It's **prolonged** when a new mishearing of a phrase in use could be taken for its phrase. Three
  hearings are due, and its misses stand.

**Status.** An action is `testing`, `passed`, `confused`, or `unreliable` after three misses. The
last two aren't prompted. Replace a confused phrase, and replace or retest an unreliable one. A
phrase is unreliable for good once sittings have been the first to record 10 different mishearings
of it, counting silence.

**The draft.** A command's triggers are its phrase and the mishearings that came more than once,
apart from silence and noise. It `needs_confirmation` if it costs 8 or more, whatever was chosen.
A cheaper one follows its action's `ask`.
- With `auto`, it needs confirmation if it costs 4 or more and resembles another.
- With `always` it does, and with `never` it doesn't.

An `ask` starts as `auto`, and lasts until it's chosen again or the action is removed. The home only
follows it once he has approved a list that has it.

**Uses.** Words that trigger no approved command are `ignored`. A trigger is `run`, unless it's
`asking` for one or more of these reasons. No other edit since the approval matters.
- It's `costly` if the command needs confirmation, or its action now costs 8 or more.
- It's `confused` if the words are on record as a mishearing of another approved command's phrase.
- It's `mistaken` if, since approving, he has corrected a use with those words or called it noise.
- It's `sitting` if a sitting is open, since he may be reading a prompt.

His yes makes an asking use `run`. His no, a correction or a call of noise makes it `declined`. It's
`lapsed` after 60 seconds, or once a later use triggers any command.

**Corrections.** The words become a mishearing of the approved phrase that he meant, where the
installer can see them. If they're new for a phrase in use, its test is prolonged too. Corrections
may record 10 different mishearings for a phrase, apart from the sittings' 10. Past that, they still
succeed and count repeats, but only record new words that confuse it with another approved phrase
for the first time.

**Noise.** He calls a use noise if it came from the television, say. If the words are the command's
own phrase, they only become `mistaken`. Otherwise they're also noise for good, and the test of
every phrase that has been misheard as them is prolonged.

## Limits

A speaker may have 20 fittings, and a fitting 100 actions. An action's name has up to 60 lower-case
letters, digits, hyphens or underscores, and it has up to 10 phrases of up to 60 characters. A
sitting has up to 100 prompts. A fitting with 2,000 different mishearings takes no new phrase.

- **The rules for resemblance and confirmation haven't been tried on a real recognizer.** Their
  numbers are guesses, and sounds are judged from English spelling.
- **A sitting can bring back a phrase that was dropped.** If "blinds up" is heard twice at the
  prompt for "let the sun in", it becomes a trigger with no warning, though it has been heard as
  "bed up".
- **Words that a correction didn't record are forgotten.** If he later corrects the same words to
  another action, the two aren't shown as confused.
- **Noise can be chosen as a phrase.** Words that he called noise are still proposed as a
  replacement, with no warning. They can pass on one hearing, and run unasked once he approves.
- **Some reasons to ask don't last.** If an action's cost was raised to 8 after approval and it's
  then removed, its command stops asking for that. Any approval clears `mistaken`, even of the same
  list.
- **Setting the server's clock back can revive a question** that had timed out, and his yes then
  runs it.
- **Deleted words linger.** For a day, a retry's reply has the words that were heard and any `run`,
  even if the fitting has been deleted. Forgotten uses, and deleted fittings and accounts, stay
  readable in the data folder until the server next starts or does its daily tidying.
- **A crash can forget that a sign-in was used** in the minute before. Its 30 days then run from the
  request before that.
- **A journal that's cut short after a crash loses what was cut.** The server takes that for an
  unfinished write, and starts with only a line in the log. Other damage to it is refused.
- **Anyone may join, and so can fill the server's memory.** His commands can then get 507.

If you have data from an older build, read [UPGRADING.md](UPGRADING.md).

## What's proved, and what's only tested

`stet prove --thorough` proves these for every input. Where they say "no route", that covers routes
that are added later too.

- **No words mean two commands.** A list's triggers are exactly as "The draft" says, and no two
  commands share one. There's no draft while two phrases are confused, and approved commands that
  are confused later are shown beside the list.
- **The record is honest.** No route saves an answer without its mishearing, or makes one up. None
  forgets a mishearing, or that it's noise, while the fitting exists.
- **Only the phrases at risk are retested.** When an action gains, changes or loses its phrase, the
  tests of those that resemble the old or the new one are restarted, and the rest are left alone.
- **A pass is earned.** There's a draft exactly when there are actions and all have passed. A new
  phrase needs one hearing or three, as "Tests" says, and a miss makes three due. While it stays in
  use, no route lowers what it has due, except by one when he's prompted with it and recognized.
  Only words that are then a trigger count, and three hearings become due if it ever loses a
  trigger.
- **A sitting never holds more prompts than he chose.** No route replaces an open sitting, changes
  its limit or takes a prompt off its count. Each new prompt is for a phrase with hearings due, and
  takes his answer whatever was heard.
- **Only he approves, and only what he saw.** No route stores any list but the draft of that moment,
  and he has to send its fingerprint, which is a hash of the whole list.
- **A fitting is private.** No route lets anyone but him and his installer change the actions, or
  read the actions, the sitting or the approved list. None lets anyone but him change a sitting or
  the uses. The access check lets both of them in, keeps the uses for him alone, and refuses an
  outsider as if there were no fittings.
- **Only an approved trigger runs.** No route saves a use as `run` unless its words trigger that
  action in the approved list. If there was a reason to ask, it also takes his yes within 60 seconds
  by the server's clock, and a later command makes the question lapse. No use comes to run twice,
  and no route forgets that a trigger is `mistaken` until he next approves.
- **Commands ask as "The draft" says.** So one that costs 8 or more, or that he approved as
  `always`, never runs without his yes. Choosing an `ask` changes nothing else, and makes no
  difference to a use until he approves it. No other edit changes an `ask`.
- **Daily use leaves the list alone.** It never changes the approved list, a phrase or a test's
  misses, and never lowers what's due. A correction or a call of noise prolongs just the tests
  described above, and a new approval leaves no use behind.
- **A correction never makes a phrase unreliable.** If it's accepted, any confusion that it reveals
  between approved commands is recorded. Ignored words aren't accepted if saying them has been known
  to trigger another command than the one that he meant. A refused correction changes nothing.
- **A mark in brackets is silence,** in every answer and every use. Silence never triggers or
  confuses anything, so long as no phrase is empty. That an empty one is refused is only tested.

**The proofs cover what the service works out, and what a route may save. It's only tested that a
route does save it, and that its reply says the same.** So it's only tested that the client is never
wrongly told `run`, that every prompt he's shown is counted, and that a retest, a choice of `ask` or
a correction is saved. The proofs trust SHA-256 and the library's sign-in and store, say nothing of
speed, and don't mend what an older build saved.

`stet test --thorough --scripts` runs the tests, which are the only check on these.
- Which words are the same or sound alike, and when a phrase has been misheard in too many ways.
- That a confused or unreliable phrase isn't prompted, the order of prompts, replacements, uses and
  reasons, and that the latest 100 uses are kept.
- That the routes accept valid requests and pass on an action's cost and phrases, when else a
  correction or a call of noise is refused, and what a refusal says.
- That a stranger can't tell that a fitting exists, and that a dismissed installer learns nothing
  new, even by a retry. No proof stops a new route from showing a fitting's name and people, or
  whether it has a sitting or a list.
- Races, crashes, retries and how long a sign-in lasts, all in simulation.
- That the built server copes with 100 actions, 900 long mishearings and 1,000 corrections.

The limits on sizes, and on a speaker's fittings, are checked as the server runs.
