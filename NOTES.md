# Notes

## Open questions
- **What does it mean for a transcript to map to two actions?** We take the strict reading. If one
  transcript was ever recorded for two of the phrases in use, or for one and is the other's own
  words, there's no list to approve until one of them is replaced. The lenient reading would give
  the transcript to one action and ask for confirmation, but then "blinds up" could still move the
  bed.
- **What if a later sitting shows that the approved list has a confusion?** The list stays as he
  approved it, since he can't run his home without one, and is shown with the confusion beside it.
  It still sends each transcript to one action at most.
- **When do two phrases resemble each other, and which actions need confirmation?** The spec doesn't
  say. README.md has our rules, whose numbers are guesses that haven't been tried on a real
  recognizer. The spelling rules are for English.

## Rules that must always hold
1. Nothing that the recognizer has been recorded as hearing can mean two actions in my list.
2. When a phrase changes, the phrases that resemble it are tested again, and I'm not asked to repeat
   the others.
3. A sitting never gives me more prompts than I chose.
4. Only I can approve the list, and what's approved is the list that I was shown.
5. Every phrase in my list has passed its test, and an action that's costly to trigger by mistake
   asks me first.
6. Only I and my installer can see or change my fitting.
