# Notes

## Rules that must always hold
1. A color that I picked by hand stays as I picked it, however its palette is recalculated.
2. No approved color is ever a reserved outline or transparency color.
3. Two parts that I marked as distinct never share a value in a palette that I approve.
4. My shot keeps the colors that it started with, however often it's finished and reopened, until it's retaken.
5. Approval tells me of every finished shot that used a color that's now changed, and of no other.
6. Only a color designer changes colors, and painters see none until it's approved.
7. What the server has confirmed is never lost. An approval is saved whole, in every costume that it reaches, or not at all, even in a crash.
8. DRAFT tells me whenever the draft holds changes that nobody has approved, and only then.
9. After a mistyped command, a refused edit or a refused DRAFT, no line changes or approves a draft, or acts on the one from before, until I send DRAFT again.
10. After a refused EPISODE, SHOT or CHARACTER, or its plural with words after it, no line acts on the one that I had chosen before.
11. In every lighting that `*` has, a shared part has the same colors in the newest palettes of all the character's costumes, apart from those with their own part of that name.
12. Approving `*` reaches all of the character's approved costumes, and rules 1 to 5 hold in each. It never approves or changes another draft.
13. Dropping a part from `*` never takes a part from a costume's own mark, and never ends a mark in a costume that still has both of its parts. That goes for approved designs and for drafts.
14. COPY changes no part, no mark and no lighting but `to`, and nothing at all if it's refused. Afterwards the two lightings are separate, and it tells me whenever they don't look the same, and only then.

## Other rules

### Lines and names
- Commands and names ignore case, full or half width, and invisible characters. Names are kept and shown in lower case. A radical that looks like a kanji is read as that kanji. Other symbols are kept as typed, so `12①` isn't `121`. Tokens are exact.
- Episodes, shots and costumes are sorted as text. So `10` and `010` are different shots, and a costume named `(old)` comes before `*`.
- A mistyped command is a line with words in it that's refused as `unknown` or `usage`, whatever its command. A line with only spaces and invisible characters is refused too, but doesn't end drafting mode.
- The edits are PART, DERIVE, COPY, PICK, DISTINCT and their UN- commands. Any refusal of one ends the mode, even `unsaved`, apart from `stale`. Other requests but DRAFT keep the mode when they're refused, so CHECK works after a refused APPROVE.
- A refusal that ends the mode keeps the draft, and its message says that the mode has ended, unless it's of a well-formed DRAFT.
- EPISODES, SHOTS or CHARACTERS with words after it gets `ERR usage`. An unknown command keeps the selection, so after `SHOTT 020` a FINISH finishes the shot from before.
- A connection is closed after a minute of silence before it signs in, or 12 hours after.

### Shots
- A planned shot has no colors to look up, and can't open until every character has an approved palette for its lighting. A finished shot's colors can still be looked up. Lookups never show a draft, even in drafting mode.
- WHICH of a reserved color gives `LIST 0 outline` or `LIST 0 transparency`.
- Any painter may open or finish any shot. Opening an open shot, or finishing a finished one, changes nothing. A finished shot can't be opened, planned or unplanned, and only a finished one can be reopened or retaken.
- A shot has used every color in the palettes that it opened with, whether or not anyone looked it up. A color that's changed back no longer counts as changed.
- Approval goes on listing an outdated finished shot until it's reopened or retaken, and lists it again if it's reopened and finished.
- Adding a part puts no shot out of date, and shots that have already opened don't get it until they're retaken. If a painter takes its color from NEWEST, no later change to it lists the shot.

### Drafts and approval
- A draft is saved at each edit. Once another connection has changed it, every command of drafting mode but LEAVE gets `ERR stale`.
- `resumed` compares the draft with the approved design, or with an empty one if there's none. Any part, lighting, tint, saturation, pick or mark counts, even if no color comes out differently. Their order doesn't, and nor does an edit that was undone.
- Removing a part removes its picks and marks, and removing a lighting removes its picks. An approved lighting can't be removed, and a draft with no parts of its own can't be approved.
- `normal` is refused as `usage` by DERIVE, UNDERIVE and PICK, but once the costume is approved, UNDERIVE refuses it as a `conflict`.
- COPY's `from` may be `normal`, which gives `#FFFFFF 100`. `normal` as `to`, or the same name twice, gets `ERR usage`, whether or not `from` exists. Otherwise a `from` that the draft neither has nor shares gets `ERR missing`.
- COPY adds a new lighting after the others, and the picks that it gains after all the others, in the order that `from` has them. A lighting or a pick that's already there keeps its place, and needs no more room under the limits.
- A mark covers all three tones of both parts, within each lighting of one costume. It holds from its approval on, so a shot that has already opened may break it.
- The server never moves a color by itself. If a calculated color is reserved, or equals a distinct part's, the draft can't be approved until the designer changes it.
- A color can't be reserved if any approved version has it, however old. A draft may have it, and then can't be approved.
- A palette whose parts have only changed their order gets no new version, so it's listed in the old order until one of its colors or parts changes.

### The shared costume
- What's shared is listed before a costume's own, and PREVIEW, CHECK, IMPACT and APPROVE include it. REVIEW, `resumed` and the limits leave it out. An unapproved draft of `*` makes no difference to any other costume.
- A shared lighting colors a costume's own parts with the shared tint and saturation. A lighting that only the costume has is applied to the shared parts too.
- A shared name makes an exception whichever came first, though `normal` is never one. PART, DERIVE and COPY reply `OK exception` when they set one, and COPY may add `differs`.
- Removing an exception brings back the shared part or lighting, even after approval. It removes only a part's own picks, and keeps the marks and a lighting's picks.
- A costume may pick its own parts in any lighting, and mark any two parts. Picking or unpicking a shared part, even in the costume's own lighting, or removing anything shared, gets `ERR shared`, even if there's no such pick or lighting.
- A mark that both a costume and `*` have is checked and listed by CHECK once. UNDISTINCT removes the costume's own, and the shared one still holds.
- COPY's `from` may be shared, and an exception to it counts instead. Only the costume's own picks are copied, so a shared part's picks have to be copied in the draft of `*`.
- For `*`, APPROVE and IMPACT name the new versions as `costume/lighting:vN`, and any exceptions after `except`. They list the shots of all the costumes, and each row ends with the costume. The character's other drafts don't go stale. `OUTDATED character *` lists only the shots that were planned with `*` itself.
- For `*`, CHECK lists the `needs` rows, then the `loses` rows, and then each costume's conflicts, beginning with the costume. APPROVE gets `ERR conflict` with the first row, or `ERR missing` ahead of that if the draft has no parts.

### Limits
- The limits are 64 bytes in a name, 16,384 in a line, 256 reserved colors, 10,000 drafts, 250,000 shots and 100 characters in a shot. A costume may have 200 parts, 100 lightings, 10,000 picks and 2,000 marks of its own.
- The studio is taken to stay well under those limits. Old versions of palettes are kept forever.
