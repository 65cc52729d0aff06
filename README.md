# Voice Command Fitting

An HTTP service that helps someone choose spoken home commands that their recognizer can tell apart.

The **speaker** creates a fitting and names an **installer**, who lists actions, candidate phrases
and what each action costs if it's triggered by mistake. In short sittings, the speaker says each
prompted phrase and his client submits what it heard. The service tracks mishearings, proposes
replacements and retests the phrases at risk. It ends with a command list for him to approve.

## Running it

    stet build
    tmp/main

It listens on 127.0.0.1:8080 and keeps its data in data/. `HOST`, `PORT` and `DATA` change those.
This is a whole fitting, for one action:

```sh
field() { python3 -c "import json, sys; print(json.load(sys.stdin)$1)"; }
call() { curl -s -X "$2" "127.0.0.1:8080$3" -H "Authorization: Bearer $1" \
  -H 'Content-Type: application/json' -d "${4-}"; echo; }
join() { curl -s 127.0.0.1:8080/join -d "name=$1&password=a+long+password" | field "['token']"; }

sam=$(join sam) ida=$(join ida)
f=/fittings/$(call $sam POST /fittings '{"name": "Apartment"}' | field "['id']")
call $sam PUT $f/installer '{"name": "ida"}'
call $ida PUT $f/actions/bed-up '{"cost": 8, "phrases": ["Bed up", "Sit me upright"]}'

prompt=$(call $sam POST $f/sitting '{"max_prompts": 5}' | field "['prompt']['id']")
call $sam POST $f/sitting/answers '{"prompt": "'$prompt'", "heard": "bed up"}'

fingerprint=$(call $sam GET $f/draft | field "['fingerprint']")
call $sam POST $f/approval '{"fingerprint": "'$fingerprint'"}'
```

## Routes

`POST /join` and `POST /login` take a `name` and a `password`, and return a bearer `token`.
`POST /logout` ends the session, and `DELETE /me` deletes the account. `POST /fittings` takes a
`name` and makes the caller its speaker, and `GET /fittings` lists the caller's, 50 at a time (pass
`next` as `?from=`). The rest are under `/fittings/:id`, and give 404 to anyone who has no part in it.

| Route | Who | Body | What it does |
|-|-|-|-|
| `GET` | Both | | Shows the fitting |
| `DELETE` | Speaker | | Deletes it, with all that it recorded |
| `PUT /installer` | Speaker | `name` | Names the installer |
| `DELETE /installer` | Both | | Dismisses the installer, or leaves |
| `GET /actions` | Both | | Lists each action's phrase and status |
| `PUT /actions/:name` | Both | `cost`, `phrases` | Adds or edits an action. The cost is 1 to 10 |
| `GET /actions/:name` | Both | | Shows its mishearings, what it resembles, and replacements, best first |
| `PUT /actions/:name/phrase` | Both | `phrase` | Switches to another of its phrases |
| `POST /actions/:name/retest` | Both | | Starts its test again |
| `DELETE /actions/:name` | Both | | Removes it |
| `POST /sitting` | Speaker | `max_prompts` | Starts a sitting, and gives the first prompt |
| `POST /sitting/answers` | Speaker | `prompt` (its id), `heard` | Records an answer, and gives the next prompt. Send `""` for silence |
| `POST /sitting/stop` | Speaker | | Ends the sitting early |
| `GET /sitting` | Both | | Shows the latest sitting, and the actions that need a replacement |
| `GET /draft` | Both | | Shows the list, once every action has passed |
| `POST /approval` | Speaker | `fingerprint` | Approves the draft that has that fingerprint |
| `GET /approval` | Both | | Shows the approved list, and any confusions found since |

A refusal looks like `{"error": "not_ready", "message": "…"}`. A write may be retried safely under
the same `Idempotency-Key` header.

## How it decides

- **Resemblance.** Two phrases resemble each other if they share a transcript, if they sound alike,
  or if one was misheard as something that sounds like the other. Words sound alike if at most two
  fifths of a rough phonetic spelling differs, as with "blinds up" and "bed up".
- **Tests.** A phrase has to be recognized once, or three times in a row if it resembles another or
  has been misheard. A mishearing that it has had before counts as being recognized.
- **Status.** An action is `testing`, `passed`, `confused` (it shares a transcript with another) or
  `unreliable` (its test had three silences or new mishearings). The last two aren't prompted. Replace
  a confused phrase, and replace or retest an unreliable one.
- **The list.** A command's `triggers` are its phrase and the mishearings that came more than once.
  It `needs_confirmation` if its cost is 8 or more, or is 4 or more and it resembles another.

## What's proved, and what's tested

Proved:
- No transcript triggers two commands in a list. There's no draft while any recorded transcript
  could mean two of its phrases, and no edit of the actions removes a mishearing from the record.
- There's a draft exactly when there are actions and all have passed. It has a command for each,
  and those that cost 8 or more ask for confirmation.
- When an action gains, changes or loses its phrase, every other phrase that resembles the old or
  the new one starts its test again, and the others are left alone. Phrases that share a transcript
  always resemble each other. The rest of what counts as resembling is only tested.
- A sitting never holds more prompts than the limit that it started with, and only picks phrases
  whose tests are open.
- No route lets anyone but the speaker change the approved list or a sitting. Only he and his
  installer can read those, or read or change the actions. This trusts the library's sign-in and store.

Only tested:
- How text is normalized, how answers move a test along, the order of prompts and replacements,
  and confirmation for costs under 8.
- That the routes pass on what was sent and show what was stored, that an open sitting can't be
  restarted, and that the list he approves is the one that he was shown.
- Races, crashes and retries, in simulation. A script takes 100 actions with 900 long mishearings
  through the built server.

The limits on sizes, which NOTES.md lists, are checked at run time.
