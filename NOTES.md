# Notes

## Rules that must always hold
1. A color that I picked by hand stays as I picked it, however its palette is recalculated.
2. No approved color is ever a reserved outline or transparency color.
3. Two parts that I marked as distinct never share a value in a palette that I approve.
4. My shot keeps the colors that it started with, however often it's finished and reopened, until it's retaken.
5. Approval tells me of every finished shot that used a color that's now changed, and of no other.
6. Only a color designer changes colors, and painters see none until it's approved.
7. What the server has confirmed is never lost, and an approval is saved whole or not at all.
8. DRAFT tells me whenever the draft holds changes that nobody has approved, and only then.
9. Lines that follow a mistyped command or a refused edit never change or approve a draft until I send DRAFT again. A mistyped command is a line with words in it that's refused as `unknown` or `usage`.
10. In every lighting that `*` has, a shared part has the same colors in the newest palettes of all the character's costumes, apart from those with their own part of that name.
11. Approving `*` reaches all of the character's approved costumes or none, even in a crash, and never approves or changes another draft. Rules 1 to 5 hold in every costume that it reaches.
12. A costume's own mark, approved or drafted, never loses a part because `*` dropped it.
13. COPY changes no part, no mark and no lighting but `to`. Afterwards the two lightings are separate, so deriving or picking in one never changes the other.
14. A COPY that's refused, for whatever reason, leaves the draft exactly as it was.
15. Approving `*` without one of its parts never ends a mark in a costume, approved or drafted, that still has both of the mark's parts.
16. After a refused DRAFT, EPISODE, SHOT or CHARACTER, or its plural with words after it, no line acts on the one that I had chosen before.
17. COPY tells me whenever the two lightings don't look the same afterwards, and only then.

## Other rules
- Commands and names ignore case, full or half width, and invisible characters. Names are kept and shown in lower case. A radical that looks like a kanji is read as that kanji. Other symbols are kept as typed, so `12①` isn't `121`. Tokens are exact.
- Episodes and shots are names, sorted as text, so `10` and `010` are different shots.
- An unknown command leaves the episode, shot and character selected, so after `SHOTT 020` a FINISH finishes the shot from before.
- A line that has only spaces and invisible characters has no words.
- A scene is its lighting. A shot names one lighting, such as `dusk` or `ep3-rooftop`, and a costume for each character.
- A planned shot has no colors to look up, and can't open until every character has an approved palette for its lighting. A finished shot's colors can still be looked up.
- Any painter may open or finish any shot. Opening an open shot, or finishing a finished one, changes nothing.
- A character who's added to an open shot gets the newest palette at that time.
- A shot has used every color in the palettes that it opened with, whether or not anyone looked it up. So approval may list a shot in which the changed part is never seen.
- Approval goes on listing a finished shot that an earlier approval put out of date, as `earlier`, until it's reopened or retaken. If it's reopened and finished again, it's listed again.
- A mark joins two parts of one costume, and covers all three tones of both, within each lighting. It doesn't compare two characters or two lightings.
- A mark holds from its approval on. A shot that has already opened keeps its palette, even if that breaks the mark.
- The server never moves a color by itself. If a calculated color is reserved, or equals a distinct part's, the draft can't be approved until the designer changes it.
- Lookups never show a draft, even in drafting mode.
- A costume has one draft, which is saved at each edit and shared by all designers. Once another connection changes it, yours gets `ERR stale` until you send DRAFT again.
- The costume `*` holds what a character's costumes share. Each of the others has the parts, lightings and marks of the approved `*`, listed before its own, and a draft of `*` makes no difference to them.
- An own part or lighting with a shared name is an exception, whichever came first. The part takes the shared one's place without its picks, and the lighting colors only the costume's own parts. `normal` is never an exception, and is refused by DERIVE, UNDERIVE and PICK as in any costume.
- Only the draft of `*` can pick or unpick a shared part, or remove anything shared. In any other, that's `ERR shared`, even if there's no such pick or lighting. The owner has settled that this goes for a lighting that only one costume has, too.
- A mark that both a costume and `*` have is checked and listed by CHECK once. UNDISTINCT removes the costume's own, and the shared one still holds, as the owner has settled.
- COPY adds a new lighting after the others, and the picks that it gains after all the others, in the order that `from` has them. A lighting or a pick that's already there keeps its place, and needs no more room under the limits.
- COPY's `from` may be `normal`, which gives `#FFFFFF 100`. `normal` as `to`, or the same name twice, gets `ERR usage`, whether or not `from` exists. Otherwise a `from` that the draft neither has nor shares gets `ERR missing`.
- `*` is sorted among the costumes as text, so one named `(old)` comes before it. `OUTDATED character *` lists only the shots that were planned with `*` itself.
- A palette whose parts have only changed their order gets no new version, so it's listed in the old order until one of its colors or parts changes.
- Removing a part removes its picks and marks, and removing a lighting removes its picks. An approved lighting can't be removed, and a draft with no parts of its own can't be approved.
- Removing an exception brings back the shared part or lighting, even after approval. It removes only a part's own picks, and keeps the marks and a lighting's picks.
- Adding a part puts no shot out of date, and shots that have already opened don't get it until they're retaken. If a painter takes its color from NEWEST, no later change to it lists the shot. A color that's changed back no longer counts as changed.
- A color can't be reserved if any approved version has it, however old. A draft may have it, and then can't be approved.
- A connection is closed after a minute of silence before it signs in, or 12 hours after.
- The limits are 64 bytes in a name, 16,384 in a line, 256 reserved colors, 10,000 drafts, 250,000 shots and 100 characters in a shot. A costume may have 200 parts, 100 lightings, 10,000 picks and 2,000 marks of its own, besides those of `*`.
- The studio is taken to stay well under those limits, where some commands are slow, as README.md says. Old versions of palettes are kept forever.
