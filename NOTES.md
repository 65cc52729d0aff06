# Notes

## Open questions
None.

## Rules that must always hold
Data from an older build can fall short of 1, 5 and 10, as UPGRADING.md says.

1. Nothing that the recognizer has been recorded as hearing can mean two actions in my list.
2. When a phrase changes, the phrases that resemble it are tested again, and I'm not asked to repeat
   the others.
3. A sitting never gives me more prompts than I chose.
4. Only I can approve the list, and what's approved is the list that I was shown.
5. Every phrase in my list has passed its test, and every hearing that counted toward that is one of
   its triggers in the list that I'm shown.
6. Only I and my installer can see or change my fitting, and only I can see or change its uses.
7. My home is told to run an action only for a trigger in the list that I approved, once for each
   use, and never without my yes when there's a reason to ask. An action that's costly to trigger by
   mistake always has one, and so does a command that I approved as `always`.
8. Daily use never changes my approved list, takes a hearing off what a test has due, or makes a
   phrase unreliable. If a correction is accepted, any confusion that it reveals between approved
   commands is shown.
9. Choosing how an action asks moves no test, and changes nothing at home until I approve it.
10. A transcript with a bracketed mark never runs anything, and never becomes a trigger or a
    confusion.

## Other rules
These are the ones that neither SPEC.md nor README.md gives.

- Phrases and transcripts are put in Unicode's NFKC form and case-folded. The apostrophes ' ’ ‘ ´
  and \` are dropped, and any other run of punctuation, symbols or spaces is one break between
  words. In a phrase, brackets are only punctuation.
- He's prompted with only a phrase's words, so "heat to 21.5" is "heat to 21 5", and "freezer -5" is
  "freezer 5". The installer has to spell signs out.
- Words sound alike if at most two fifths of a rough phonetic spelling differs, as with "blinds up"
  and "bed up". Only their first 64 sounds are compared.
- An action starts with the first of its phrases that isn't known to be confused with another
  action's, and keeps its phrase through an edit that still lists it. If none will do, it's refused.
- The service proposes only phrases that were listed, and never switches by itself. Those that were
  misheard least come first, and then those that resemble fewest others.
- Mishearings stay with their phrase even if its action is removed. So two phrases that were
  confused once can't be used together again.
- Once a fitting has 2,000 different mishearings, counting those from corrections, no new phrase is
  proposed. Answers and corrections are still recorded, so he can finish with the phrases in use.
- A sitting stays open until it ends or he stops it, and only the latest is kept.
- If a phrase is replaced while its prompt is waiting, the answer is recorded for the old phrase.
- A choice of `ask` changes the draft's fingerprint only if it changes `needs_confirmation`.
- Beside the approved list, each confused pair of commands is shown once, with one transcript that
  they share.
- A use keeps the reasons that it had when it was heard. One that's asking has lapsed at exactly 60
  seconds, by the server's clock.
- A correction or a call of noise is refused first for an unknown use, then as `already_corrected`,
  then for an action that the list lacks, then as `not_a_mistake`, and last as `unusable_phrase`.
  That one refuses even words that are already on record for the phrase that he meant.
- A correction that isn't recorded, or that repeats a mishearing, moves no test.
- Words that he called noise still count for confusions and resemblance. A sitting records them as
  it does any mishearing, with the outcome `noise`, so they can prolong other phrases' tests.
- A retry of an edit to the actions gets 404 once its caller has no part in the fitting.
- A fitting has one installer at most, who needn't agree to be named. So any member can put fittings
  in another's list, and can find out whether a name is in use.
- Deleting a speaker's account deletes his fittings. Deleting an installer's leaves them.
