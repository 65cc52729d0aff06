# Notes

## Open questions
None.

## Rules that must always hold
Data from an older build can fall short of 1, 11 and 12, as "Limits" in README.md says.

1. Nothing that the recognizer has been recorded as hearing can mean two actions in my list.
2. When a phrase changes, the phrases that resemble it are tested again, and I'm not asked to repeat
   the others.
3. A sitting never gives me more prompts than I chose.
4. Only I can approve the list, and what's approved is the list that I was shown.
5. Every phrase in my list has passed its test, and an action that's costly to trigger by mistake
   asks me first.
6. Only I and my installer can see or change my fitting, and only I can see or change its uses.
7. My home is told to run an action only for a trigger in the list that I approved, once for each
   use, and never without my yes when there's a reason to ask.
8. Daily use never changes my approved list, or takes a hearing off what a test has due.
9. Choosing how an action asks moves no test, and changes nothing at home until I approve it.
10. A command that I approved as `always` never runs without my yes.
11. A transcript with a bracketed mark never runs anything, and never becomes a trigger or a
    confusion.
12. Every hearing that counts toward a command's passing is one of its triggers in the list that I'm
    shown.
13. A correction never makes a phrase unreliable, and if it's accepted, any confusion that it
    reveals between approved commands is shown.

## Other rules
- If one transcript was ever recorded for two of the phrases in use, or for one and is the other's
  own words, there's no list to approve until one of them is replaced.
- If a confusion is found after approval, the list stays as he approved it, and is shown with the
  confusion beside it. It still sends each transcript to one action at most, and a trigger that was
  recorded for another command asks first.
- An action starts with the first of its phrases that isn't known to be confused with another
  action's, and keeps its phrase through an edit that still lists it. If none will do, it's refused.
- The service proposes only phrases that were listed, and never switches by itself. Those that were
  misheard least come first, and then those that resemble fewest others.
- Mishearings stay with their phrase for the life of the fitting, even if its action is removed. So
  two phrases that were confused once can't be used together again.
- Silence is a miss, but never a trigger or a confusion.
- A new mishearing of a phrase in use also makes three more hearings due for any other that it could
  be taken for.
- The speaker chooses the number of prompts each time that he starts a sitting. It stays open until
  it ends or he stops it, and only the latest is kept.
- He's prompted with only a phrase's words, so "heat to 21.5" is "heat to 21 5", and "freezer -5" is
  "freezer 5". The installer has to spell signs out.
- If a phrase is replaced while its prompt is waiting, the answer is recorded for the old phrase.
- Beside the approved list, each confused pair of commands is shown once, with one transcript that
  they share.
- A retry of an edit to the actions gets 404 once its caller has no part in the fitting.
- An installer needn't agree to be named, so any member can put fittings in another's list, and can
  find out whether a name is in use. An installer may leave at any time. A fitting has one at most.
- Deleting a speaker's account deletes his fittings. Deleting an installer's leaves them.
- A speaker has at most 20 fittings, and a fitting at most 100 actions. An action has 1 to 10
  phrases of up to 60 characters, and a sitting 1 to 100 prompts.
- Once a fitting has 2,000 different mishearings, answers and corrections are still recorded, but no
  new phrase is proposed or taken. He has to finish with the phrases in use, remove an action, or
  start another fitting. Those that corrections recorded count toward the 2,000.
- An action's name is 1 to 60 lower-case letters, digits, hyphens or underscores.
- "Wi-Fi" and "WiFi", or "bed up" and "bedup", are two transcripts, and may trigger two actions.
- The numbers in README.md's rules for resemblance and confirmation are guesses that haven't been
  tried on a real recognizer. The spelling rules are for English, and only the first 64 sounds of a
  phrase or a transcript are compared for likeness.
- A use keeps the reasons that it had when it was heard. One that's asking has lapsed at exactly 60
  seconds, by the server's clock.
- A correction or a call of noise is refused first for an unknown use, then as `already_corrected`,
  then for an action that the list lacks, then as `not_a_mistake`, and last as `unusable_phrase`.
  That one refuses even words that are already on record for the phrase that he meant.
- Words that he called noise still count for confusions and resemblance, and still work as a phrase
  of their own. A sitting records them as it does any mishearing, so if they're new for the prompted
  phrase, three hearings also become due for any other that they could be taken for.
- A retry gets its first reply for a day, even if that use has since changed or been forgotten.
  After a day it's a new request.
- A correction that isn't recorded, because corrections have taught its phrase 10 mishearings, moves
  no test. The words still ask, for `mistaken`, if they're a trigger.
- A removed action has no cost, even if it had been raised to 8. It only asks for `costly` if its
  approved command needs confirmation.
- `never` doesn't let an action that costs 8 or more run unasked, by rule 5. The choice is taken and
  shown, but its draft command needs confirmation and its approved one asks, for `costly`.
- An action's `ask` lasts through any edit, even one that replaces all its phrases, and through a
  switch or a retest. A new action has `auto`, as does one that's removed and added again.
