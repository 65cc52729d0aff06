# Notes

## Open questions
- **What does it mean for a transcript to map to two actions?** We take the strict reading. If one
  transcript was ever recorded for two of the phrases in use, or for one and is the other's own
  words, there's no list to approve until one of them is replaced. The lenient reading would give
  the transcript to one action and ask for confirmation, but then "blinds up" could still move the
  bed.
- **What if a later sitting shows that the approved list has a confusion?** The list stays as he
  approved it, since he can't run his home without one, and is shown with the confusion beside it.
  It still sends each transcript to one action at most.
- **When do two phrases resemble each other, and which actions need confirmation?** The spec doesn't
  say. README.md has our rules, whose numbers are guesses that haven't been tried on a real
  recognizer. The spelling rules are for English.
- **What should happen once a fitting has 2,000 different mishearings?** Every answer is still
  recorded, but no new phrase is proposed or taken. So he has to finish with the phrases in use,
  remove an action, or start another fitting. It takes about 200 badly heard phrases to get there.
- **Should "Wi-Fi" and "WiFi", or "bed up" and "bedup", be one transcript?** They're two, so each
  may trigger a different action, and the home's controller has to keep them apart as we do.
- **Should he be prompted with a phrase as it was typed?** He's shown only its words, so "heat to
  21.5" is "heat to 21 5", and "freezer -5" is "freezer 5". The installer has to spell signs out.
- **Should an installer have to agree to be named?** They needn't, so any member can put fittings in
  another's list, and can find out whether a name is in use.

## Rules that must always hold
1. Nothing that the recognizer has been recorded as hearing can mean two actions in my list.
2. When a phrase changes, the phrases that resemble it are tested again, and I'm not asked to repeat
   the others.
3. A sitting never gives me more prompts than I chose.
4. Only I can approve the list, and what's approved is the list that I was shown.
5. Every phrase in my list has passed its test, and an action that's costly to trigger by mistake
   asks me first.
6. Only I and my installer can see or change my fitting.

## Other rules
- An action starts with the first of its phrases that isn't known to be confused with another
  action's, and keeps its phrase through an edit that still lists it. If none will do, it's refused.
- The service proposes only phrases that were listed, and never switches by itself. Those that were
  misheard least come first, and then those that resemble fewest others.
- Mishearings stay with their phrase for the life of the fitting, even if its action is removed. So
  two phrases that were confused once can't be used together again.
- A phrase that has been misheard in 10 different ways is unreliable for good.
- Silence is a miss, but never a trigger or a confusion. A transcript with over 400 bytes of words
  counts as silence.
- A new mishearing of a phrase in use also makes three more hearings due for any other that it could
  be taken for.
- The speaker chooses the number of prompts each time that he starts a sitting. It stays open until
  it ends or he stops it, and only the latest is kept.
- If a phrase is replaced while its prompt is waiting, the answer is recorded for the old phrase.
- Beside the approved list, each confused pair of commands is shown once, with one transcript that
  they share.
- A retry of an edit to the actions gets 404 once its caller has no part in the fitting.
- An installer may leave at any time. A fitting has one at most.
- Deleting a speaker's account deletes his fittings. Deleting an installer's leaves them.
- A speaker has at most 20 fittings. A fitting has at most 100 actions, and takes no new phrase once
  it has 2,000 different mishearings. An action has 1 to 10 phrases of up to 60 characters, and a
  sitting 1 to 100 prompts.
- An action's name is 1 to 60 lower-case letters, digits, hyphens or underscores.
- Only the first 64 sounds of a phrase or a transcript are compared for likeness.
