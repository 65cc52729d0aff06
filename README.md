# Voice Command Fitting

An HTTP service that helps someone choose spoken home commands that their recognizer can tell apart.

The **speaker** creates a fitting and names an **installer**, who lists actions, candidate phrases
and what each action costs if it's triggered by mistake. In short sittings, the speaker says each
prompted phrase and his client submits what it heard. The service tracks mishearings, proposes
replacements and retests the phrases at risk. It ends with a command list for him to approve.

## Running it

    stet build
    tmp/main

It listens on 127.0.0.1:8080 and keeps its data in data/. `HOST`, `PORT` and `DATA` change those.
This is a whole fitting, for one action:

```sh
field() { python3 -c "import json, sys; print(json.load(sys.stdin)$1)"; }
call() { curl -s -X "$2" "127.0.0.1:8080$3" -H "Authorization: Bearer $1" \
  -H 'Content-Type: application/json' -d "${4-}"; echo; }
join() { curl -s 127.0.0.1:8080/join -d "name=$1&password=a+long+password" | field "['token']"; }

sam=$(join sam) ida=$(join ida)
f=/fittings/$(call $sam POST /fittings '{"name": "Apartment"}' | field "['id']")
call $sam PUT $f/installer '{"name": "ida"}'
call $ida PUT $f/actions/bed-up '{"cost": 8, "phrases": ["Bed up", "Sit me upright"]}'

prompt=$(call $sam POST $f/sitting '{"max_prompts": 5}' | field "['prompt']['id']")
call $sam POST $f/sitting/answers '{"prompt": "'$prompt'", "heard": "bed up"}'

fingerprint=$(call $sam GET $f/draft | field "['fingerprint']")
call $sam POST $f/approval '{"fingerprint": "'$fingerprint'"}'
```

## Routes

`POST /join` and `POST /login` take a `name` and a `password`, and return a bearer `token`.
`POST /logout` ends the session, and `DELETE /me` deletes the account. `POST /fittings` takes a
`name` and makes the caller its speaker, and `GET /fittings` lists the caller's, 50 at a time (pass
`next` as `?from=`). The rest are under `/fittings/:id`, and give 404 to anyone who has no part in it.

| Route | Who | Body | What it does |
|-|-|-|-|
| `GET` | Both | | Shows the fitting |
| `DELETE` | Speaker | | Deletes it, with all that it recorded |
| `PUT /installer` | Speaker | `name` | Names the installer |
| `DELETE /installer` | Both | | Dismisses the installer, or leaves |
| `GET /actions` | Both | | Lists each action's phrase and status |
| `PUT /actions/:name` | Both | `cost`, `phrases` | Adds or edits an action. The cost is 1 to 10 |
| `GET /actions/:name` | Both | | Shows its mishearings, what it resembles, and replacements, best first |
| `PUT /actions/:name/phrase` | Both | `phrase` | Switches to another of its phrases |
| `POST /actions/:name/retest` | Both | | Starts its test again |
| `DELETE /actions/:name` | Both | | Removes it |
| `POST /sitting` | Speaker | `max_prompts` | Starts a sitting, and gives the first prompt |
| `POST /sitting/answers` | Speaker | `prompt` (its id), `heard` | Records an answer, and gives the next prompt. Send `""` for silence |
| `POST /sitting/stop` | Speaker | | Ends the sitting early |
| `GET /sitting` | Both | | Shows the latest sitting, and the actions that need a replacement |
| `GET /draft` | Both | | Shows the list, once every action has passed |
| `POST /approval` | Speaker | `fingerprint` | Approves the draft that has that fingerprint |
| `GET /approval` | Both | | Shows the approved list, and any confusions found since |

A refusal looks like `{"error": "not_ready", "message": "…"}`. A write may be retried safely under
the same `Idempotency-Key` header.

## How it decides

- **Words.** Phrases and transcripts are put in Unicode's NFKC form and case-folded. Apostrophes are
  dropped, and any other run of punctuation, symbols or spaces is one break between words. So
  "Lights, on!" is "lights on", but "Wi-Fi" isn't "WiFi", and "2" isn't "two". The home's controller
  has to do the same before it looks a transcript up in the list.
- **Resemblance.** Two phrases resemble each other if they share a transcript, if they sound alike,
  or if one was misheard as something that sounds like the other. Words sound alike if at most two
  fifths of a rough phonetic spelling differs, as with "blinds up" and "bed up".
- **Tests.** A phrase has to be recognized once, or three times in a row if it resembles another or
  has been misheard. A mishearing that it has had before counts as being recognized.
- **Status.** An action is `testing`, `passed`, `confused` (it shares a transcript with another) or
  `unreliable` (its test had three silences or new mishearings). The last two aren't prompted. Replace
  a confused phrase, and replace or retest an unreliable one.
- **The list.** A command's `triggers` are its phrase and the mishearings that came more than once.
  It `needs_confirmation` if its cost is 8 or more, or is 4 or more and it resembles another.

## What's proved, and what's tested

The numbers are those of the rules in NOTES.md. "No route" covers routes that are added later too.

Proved:
1. **One meaning.** No transcript triggers two commands in a list, and there's no draft while any
   recorded transcript could mean two of its phrases. A command's triggers are exactly its phrase
   and the mishearings that came more than once, apart from silence. No route forgets a mishearing
   while its fitting exists, saves an answer without its mishearing, or records one that no answer
   gave. Every pair of approved commands that comes to share a transcript is shown beside the list.
2. **Retesting.** When an action gains, changes or loses its phrase, every other phrase that
   resembles the old or the new one starts its test again, and the others are left alone. This is
   proved of each edit of the actions, and not of what a route then saves.
3. **Short sittings.** A sitting's limit is the number that he sent, and it never holds more prompts
   than that. No route replaces an open sitting, changes its limit or takes a prompt off its count.
   Only phrases whose tests are open are picked. A sitting takes the answer to its waiting prompt,
   whatever was heard, though one of over 400 bytes counts as silence.
4. **Approval.** No route lets anyone but the speaker change the approved list, or stores any list
   but the draft of that moment. An approval is made only if he sent that draft's fingerprint, which
   is a hash of the whole list as it's shown. That no two lists have the same hash rests on SHA-256.
5. **Passing.** There's a draft exactly when there are actions and all have passed, and it has a
   command for each. A newly chosen phrase needs one hearing, or three if it resembles another or
   was ever misheard. No route saves it with none due. While it stays in use, no route lowers what's
   due, except by one when the speaker is prompted with that very phrase and recognized. A miss
   makes three due. A command asks for confirmation exactly if it costs 8 or more, or costs 4 or
   more and resembles another.
6. **Privacy.** No route lets anyone but the speaker change a sitting, or anyone but him and his
   installer change the actions, or read those, the sitting or the approved list. The access check
   lets both of them in, and refuses an outsider just as if there were no fittings at all.

The proofs trust the library's sign-in and store, and say nothing of timing. They take it as given
which words are the same and which sound alike. They end at the values that a reply is made from.

Only tested:
- How text is normalized, which words sound alike, when a phrase has been misheard in too many ways,
  that a confused or unreliable one isn't prompted, and the order of prompts and replacements.
- That the routes accept valid requests, pass on an action's cost and phrases, and send the replies
  that were made.
- That no route tells a stranger that a fitting exists, or a dismissed installer what has happened
  since, and that such an installer's retry is refused. No proof stops a new route from showing a
  fitting's own name and people, or whether it has a sitting or a list.
- Races, crashes and retries, in simulation. A script takes 100 actions with 900 long mishearings
  through the built server.

The limits on sizes, which NOTES.md lists, are checked at run time. The rules in src/state.stet are
checked at every change as well as proved, except that the approved list is the draft, which is only
proved, and a speaker's quota of fittings, which is only checked.
