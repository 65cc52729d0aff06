# Upgrading from an older build

Stop the server, and start the new build on the same data folder. Whatever a fitting has recorded or
passed stands. An older build may refuse the data afterwards, so copy the folder first.

The proofs cover this build's changes, and don't mend what an older one saved. So old data can fall
short of the rules in NOTES.md in these ways.

- **A sign-in from a build that gave only 30 days still ends then.** Log in again once.
- **A phrase may have passed on a mark such as "[unk]", or on words that were later called noise.**
  It still shows `passed`, though it may never work, so retest it. A recorded "unk" stays, as a
  trigger or a confusion, but only that word matches it, and the mark doesn't.
- **Mishearings that were saved before corrections were counted apart all count as a sitting's.** So
  a phrase that was unreliable for good still is.
- **Words with ‘, ´ or \` that were saved before commit 3a1fc41 no longer match what's heard.** Such
  a command is ignored while it shows `passed`, and such a mishearing can become another action's
  phrase with no confusion shown. Start a new fitting if one has any.
