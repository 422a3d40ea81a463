# Animation Paint Dictionary
A TCP server that gives animation painters the exact colors for a character, costume and scene. A color designer drafts dusk, night and other palettes from the normal colors, and approving them lists the finished shots that are now out of date.

## Running it
    stet build
    export PAINTERS=ken:painter-token-0123456789 DESIGNERS=michiyo:designer-token-0123456789
    tmp/main --listen 127.0.0.1:7000

Each variable is a list of `name:token`, separated by commas. Make real tokens from 16 random bytes. Nothing is encrypted, so keep the server on the studio's own network. It saves to the folder that DATA names, or ./data. After the first start, set `DATA_THERE=1`, or a missing folder gives an empty dictionary. Back the folder up (`stet doc BACKUPS`).

Connect with a line client, as in `nc 127.0.0.1 7000`. Here `>` marks what's typed. A designer makes a dusk palette, and plans a shot:

    > LOGIN designer-token-0123456789
    OK designer michiyo
    > DRAFT 葵 制服
    OK drafting 葵 制服
    > PART hair #5A3C32 #3C2823 #96705A
    OK
    > PART skin #FFE1C8 #E6AF96 #FFF5EB
    OK
    > DISTINCT hair skin
    OK
    > DERIVE dusk
    OK
    > PICK dusk hair shadow #301828
    OK
    > PREVIEW dusk
    LIST 2
    hair #532B1E #301828* #8A5037
    skin #EE9F77 #D57D5B #EFAD8B
    > APPROVE
    LIST 0 approved normal:v1 dusk:v1
    > PLAN 3 010 dusk 葵 制服
    OK

A painter paints it:

    > LOGIN painter-token-0123456789
    OK painter ken
    > EPISODE 3
    OK 3
    > SHOT 010
    OK 010 planned dusk
    > OPEN
    OK
    > CHARACTER 葵
    OK 葵 制服 dusk v1
    > COLOR hair
    OK #532B1E #301828 #8A5037
    > WHICH #D57D5B
    LIST 1
    skin shadow
    > FINISH
    OK

The designer makes dusk redder. The hand-picked shadow stays, and the shot is listed:

    > LOGIN designer-token-0123456789
    OK designer michiyo
    > DRAFT 葵 制服
    OK drafting 葵 制服
    > DERIVE dusk #F0A080 90
    OK
    > APPROVE
    LIST 1 approved dusk:v2
    3 010 dusk v1 new
    > NEWEST 葵 制服 dusk
    LIST 2 葵 制服 dusk v2
    hair #53261A #301828 #8A472F
    skin #EE8E66 #D56F4D #EF9A77

## Sharing among costumes
The costume named `*` holds what a character's costumes share, and is drafted, versioned and planned like any other. Each of their other costumes, present or future, has the parts, lightings and marks of the approved `*`, listed before its own.

In a lighting that `*` has, a shared part has exactly its colors in `*`, and a costume's own parts are calculated with the shared tint and saturation. A lighting that only the costume has is applied to the shared parts too. An own part or lighting with a shared name is an *exception*, such as tanned skin. Such a part takes the shared one's place, without its picks, and such a lighting colors only the costume's own parts.

### Moving a character's hair into `*`
This carries on from above. First copy the hair's lines from the costume's REVIEW into `*`, with its picks and the lightings that they're in:

    > LOGIN designer-token-0123456789
    OK designer michiyo
    > DRAFT 葵 *
    OK drafting 葵 *
    > PART hair #5A3C32 #3C2823 #96705A
    OK
    > DERIVE dusk #F0A080 90
    OK
    > PICK dusk hair shadow #301828
    OK
    > APPROVE
    LIST 1 approved */normal:v1 */dusk:v1 except 制服/hair 制服/dusk
    3 010 dusk v1 earlier 制服

The uniform still has its own hair and dusk, so they're exceptions. Remove them, in each costume that's named after `except`:

    > DRAFT 葵 制服
    OK drafting 葵 制服
    > UNPART hair
    OK
    > UNDERIVE dusk
    OK
    > APPROVE
    LIST 1 approved
    3 010 dusk v1 earlier

No version is named, so no color has changed. **UNPART drops the costume's own picks for the hair,** which is why they were copied first. Its marks stay, and it needs at least one part of its own. From now on, one approval changes the hair, or adds a lighting, in every costume:

    > DRAFT 葵 *
    OK drafting 葵 *
    > DERIVE night
    OK
    > APPROVE
    LIST 1 approved */night:v1 制服/night:v1
    3 010 dusk v1 earlier 制服

## The protocol
A request is one line of UTF-8 words, and the first has to be `LOGIN token`. The reply is `OK …`, `ERR code message`, or `LIST n …` followed by n lines. A color is `#RRGGBB`, and a tone is `base`, `shadow` or `highlight`.

A refused request changes nothing that's saved. src/rejection.stet explains the codes, apart from `login`, `busy`, `long` and `down`, which close the connection. After `down` or no reply, a write may or may not have been saved.

| Painters and designers | |
|-|-|
| `EPISODES`, `SHOTS`, `CHARACTERS` | List what can be selected |
| `EPISODE name`, `SHOT name`, `CHARACTER name` | Select one |
| `OPEN` | Start the shot, which fixes its palettes at the newest versions |
| `COLOR part [tone]` | The part's base, shadow and highlight, or one of them |
| `WHICH color` | Each part and tone with exactly that color. A reserved color gives `LIST 0 outline` or `LIST 0 transparency` |
| `PALETTE` | All of the character's colors in this shot |
| `CHANGES` | Each color that differs in the newest version: part, tone, this shot's color, and the new one or `removed` |
| `FINISH` | Finish the shot. The reply is `OK outdated character …` if their colors have changed since it opened |
| `OUTDATED character costume` | The open and finished shots whose colors have changed: episode, shot, lighting, version and stage |
| `PALETTES`, `NEWEST character costume lighting` | List the newest approved palettes, or show one. Paint from the shot's, and not from these |
| `RESERVED`, `HELP`, `QUIT` | List the reserved colors, list the commands, or disconnect |

A refused EPISODE, SHOT or CHARACTER leaves nothing selected at that level or below. So does EPISODES, SHOTS or CHARACTERS with words after it, which gets `ERR usage`.

| Designers | |
|-|-|
| `PLAN episode shot lighting character costume …` | Add a shot, or replace its plan. An open shot's can only gain characters |
| `UNPLAN episode shot` | Remove a planned shot |
| `REOPEN episode shot` | Make a finished shot open again, with the plan and the palette versions that it had |
| `RETAKE episode shot` | Make a finished shot planned again, so that it next opens with the newest palettes |
| `RESERVE color outline\|transparency`, `UNRESERVE color` | At first, #000000 is the outline and #FFFFFF is transparency |
| `DRAFT character costume`, `DRAFTS` | Enter drafting mode for a costume, or list the drafts. If the costume already has a draft, whoever began it, you carry on with that one |

DRAFT's reply ends in `resumed` if the draft differs from the costume's approved design, or from an empty one if it has none. Read REVIEW then, since APPROVE will take those edits too. Any part, lighting, tint, saturation, pick or mark counts, even if no color comes out differently. Their order doesn't, and nor does an edit that was undone.

| In drafting mode | |
|-|-|
| `PART part base shadow highlight` | Set a part's colors under the lighting `normal`. Every other lighting is calculated from them |
| `DERIVE lighting [tint saturation]` | Add or recalculate a lighting. Each color keeps that percent of its saturation, and is multiplied by the tint. `dusk` alone is `#F0B496 90`, and `night` is `#6478B4 60` |
| `COPY from to` | Add or recalculate the lighting `to`, with the tint, saturation and hand picks that `from` has in the draft now. The two are separate afterwards. **A pick that `to` already has is kept,** so UNPICK it first for an exact copy. The reply ends in `differs` if PREVIEW of the two would now differ in any color, whether or not it's picked |
| `PICK lighting part tone color` | Pick one color by hand |
| `DISTINCT part part` | Mark two parts as never sharing a value |
| `UNPART part`, `UNDERIVE lighting`, `UNPICK lighting part tone`, `UNDISTINCT part part` | Remove one of those |
| `PREVIEW lighting` | Its colors, with `*` after those picked by hand |
| `REVIEW` | The draft as commands, which can be pasted into another costume's |
| `CHECK` | The conflicts that stop approval, up to 1,000 |
| `APPROVE` | Approve all of its lightings. The first line names the new versions, and the rest are the costume's finished shots whose colors have changed: episode, shot, lighting, version, and `new` if this approval changed them or else `earlier` |
| `IMPACT` | What `APPROVE` would reply, without approving |
| `LEAVE`, `DISCARD` | Leave the mode, and keep or drop the draft |

| In another costume's draft, once `*` is approved | |
|-|-|
| `PREVIEW`, `CHECK`, `IMPACT`, `APPROVE` | Include what's shared. REVIEW, `resumed`, the limits and the need for one part concern only the costume's own |
| `PART`, `DERIVE` | Reply `OK exception` for a shared name |
| `COPY` | `from` may be shared, and an exception to it counts instead. A shared name as `to` replies `OK exception`, or `OK exception differs`. Only the costume's own picks are copied, so to keep a shared part's picks, copy in the draft of `*` |
| `PICK`, `UNPICK`, `DISTINCT` | Pick an own part in any lighting, and mark any two parts. Picking or unpicking a shared part gets `ERR shared` |
| `UNPART`, `UNDERIVE`, `UNDISTINCT` | Get `ERR shared` for anything shared. Removing an exception brings back the shared one, even after approval |

| In the draft of `*` | |
|-|-|
| `APPROVE`, `IMPACT` | Also recalculate each of the character's approved costumes. The first line names the versions as `costume/lighting:vN`, and then any exceptions after `except`. The rows are the outdated finished shots of all those costumes, and end with the costume. Other drafts aren't changed or approved, and don't go stale |
| `CHECK` | First `costume needs part`, for each part that a costume's own mark, approved or drafted, would lose. Next `costume loses part part`, as below. Then each costume's conflicts, beginning with the costume. Any row stops the whole approval |

Removing a part from `*` removes its shared marks, but a costume with its own part of that name still has both parts. So the approval gets `ERR conflict`, and CHECK has a `loses` row, while any such costume lacks that mark of its own. Its approved design and its draft each count. To go on, mark the parts in that costume, or first approve an UNDISTINCT in `*` while it has both parts.

**To change a part's colors, send PART alone.** UNPART and then PART of the same part ends its picks and marks, and nothing stops you from approving that. In a draft of `*`, it ends the shared marks in every costume.

A line that's refused as `unknown` or `usage`, whatever its command, may hide a DRAFT. So it ends drafting mode as LEAVE does, and its message says so. A line with no words is refused too, but doesn't end the mode.

A refused edit ends the mode in the same way, so that an APPROVE that was pasted after it can't go through without it. The edits are PART, DERIVE, COPY, PICK, DISTINCT and their UN- commands, and any code counts, even `unsaved`, apart from `stale`. After that one, every edit or approval gets `ERR stale` until you send DRAFT. Other refusals keep the mode, so CHECK works after a refused APPROVE.

**End each file with a newline.** A PLAN that runs into the next file's DRAFT, as in `PLAN 3 010 dusk 葵 制服DRAFT 蓮 私服`, can read as a real plan, here with a costume named `制服draft`. The mode then goes on, and the lines after it go to the earlier draft.

## What's proved
What's said here of picks and marks leaves out DISCARD, which drops all of a draft's unapproved edits.

- **Hand picks.** A pick stays, from draft to approval to the next draft, until it's picked again or unpicked, or its part or lighting is removed. It also stays if a shared lighting replaces the removed one. A costume's newest palettes have its own picks, and those of the parts that it takes from `*`. A part that's an exception gets none of the picks of `*`.
- **Calculated colors.** Every color in a newest palette that isn't picked is the part's normal color under that lighting. If the costume and `*` both have the lighting, own parts use the costume's, and shared parts use the shared one.
- **Reserved colors.** No command leaves a reserved color in any version of an approved palette, whether the palette or the reservation comes first. RESERVE and UNRESERVE change only the color that they name.
- **Distinct parts.** In a costume's newest palettes, two parts with an approved mark, own or shared, have no color in common in any tone. A mark stays, from draft to approval to the next draft, until it or one of its parts is removed. It also stays if a shared part replaces the removed one. When an approval takes a marked part out of `*`, each costume that still has both parts, approved or drafted, has that mark of its own.
- **Shared costumes.** Each approved costume has a palette for every lighting of the approved `*`. In the newest one, a shared part has the same colors as in `*`, unless the costume has its own part of that name. No mark is left without its parts, and no pick without its lighting. No edit or approval changes another costume's draft, or its own approved parts, lightings, picks and marks, though approving `*` recalculates its palettes.
- **Copies.** COPY gives `to` the tint and saturation of `from`, and the costume's own picks in `from` wherever `to` has none. So the costume's own parts look the same in both, apart from colors that `to` had already picked. Shared parts may not. The reply ends in `differs` exactly when some part, own or shared, then has a different color in the two lightings. No part, mark, other lighting or earlier pick changes, and DERIVE and PICK change only the lighting that they name. An edit that's turned down, COPY included, changes nothing.
- **Unapproved edits.** DRAFT says `resumed` exactly when the draft differs in a part, lighting, pick or mark from the approved design, or from an empty one if there's none.
- **Mistyped commands.** An unknown command ends drafting mode and keeps the selection, and a line with no words keeps both. Any line that's refused as `usage` ends the mode too, and so does a refused DRAFT. Only DRAFT starts the mode, and outside it nothing is edited, approved or discarded.
- **Refused edits.** An edit that's refused for any reason but `stale` ends drafting mode. That a stale draft stays stale is only tested. A request other than an edit or DRAFT keeps the mode when it's refused, unless that's as `unknown` or `usage`.
- **Approval.** APPROVE approves the saved draft of the costume that's being drafted, and IMPACT saves nothing. That nobody else has changed the draft since you saw it is only tested. A draft that isn't stale is turned down only if it has no parts of its own, would leave a mark without its part, would drop a shared mark's part while a costume has both parts and no such mark of its own, or would give some costume a reserved color or equal distinct parts. The conflicts that are found in a palette are exactly the colors that break those last two rules.
- **Open shots.** Each character gets the newest palette for their costume and the lighting, when the shot opens or they join it. No command gives them another until the shot has been finished and retaken, and none changes or removes an approved palette. Those last two are also checked on every write.
- **Reopened shots.** REOPEN makes a finished shot open, with the same plan and palette versions, and changes no other shot. It's refused for a shot that isn't finished.
- **Lookups.** The replies to COLOR, WHICH, PALETTE and CHANGES come from the palette that the selected shot has for the selected character. COLOR gives the part and tone that were asked for, PALETTE every part, WHICH exactly the parts and tones that have the color, and CHANGES exactly the colors that differ in the newest version.
- **Selections.** EPISODES, SHOTS or CHARACTERS with words after it is always refused as `usage`. Only such a line, or EPISODE, SHOT or CHARACTER, changes the selection. When any of those is refused, nothing is selected at its level or below, and the levels above are kept.
- **Finished shots.** APPROVE and IMPACT list exactly the finished shots in which one of the costume's colors is different or gone in the newest version. A part that was added after the shot opened doesn't count. For `*`, that covers all of the character's costumes. A row says `new` exactly when this approval changed such a color. FINISH names exactly the characters who have one. PLAN, UNPLAN, OPEN and FINISH leave a finished shot as it is.
- **Roles.** No request is run before a token is accepted, and it's run in the role whose list has that token. A painter can read, open a shot and finish one, and nothing else. Opening or finishing changes no palette, reserved color, draft, plan or other shot. Drafts make no difference to a painter's replies or refusals.

### Where the proofs stop
- They take the word of the library for how the store's tables work, and for checking a token.
- They start from an empty data folder, and show that each write keeps the rules. Nothing checks old or hand-edited data against them, apart from each design by itself as it's read.
- They start at a request's words and end at its reply's text, and say nothing of a request that panics. What the words mean is proved only for EPISODE, SHOT, CHARACTER, COLOR, WHICH and PALETTE.
- They use the program's own code for the lighting formula, for finding the approved `*` that a costume builds on, for reading a name or a color, and for writing a color or a palette's name.
- A painter reaches the store only through `ask`, `open_shot` and `finish_shot` in src/session.stet. Each is one line that calls a proved function, and that it does nothing more is only tested.
- A painter might still notice that a designer is at work, from how long a reply takes or from a full disk.

### What's only tested
- Splitting a line, folding its case and width, dropping invisible characters, parsing the other commands, and sending the reply.
- That a refusal's message says when drafting mode has ended.
- Finding whether a line has words and a command, and that commands such as PLAN leave drafts alone.
- That the edits, such as PICK and COPY, and RESERVE, PLAN, UNPLAN, REOPEN and RETAKE are carried out as they were typed. What's proved of them holds once they're run.
- That only UNRESERVE frees a reserved color.
- That the tokens in PAINTERS and DESIGNERS go to the lists for those roles.
- The lighting formula, and reading and writing names and colors.
- The other replies, including `OK exception`, `ERR shared` and the rows of CHECK and PREVIEW, the versions and exceptions on an approval's first line, the order of rows, and that no shot is listed twice.
- That a draft goes stale when another connection changes it, so that you can't edit or approve it unseen.
- That a valid request is accepted, and the limits in NOTES.md. The limit on shots is reached only by slow/largest.py.
- That confirmed writes survive a crash, and that an approval is saved whole, in every costume that it reaches.
- That a COPY is saved whole or not at all, and changes nothing if it's refused as `unsaved`.

A plain model checks the whole reply to every command but HELP and QUIT, apart from a refusal's message, over random days with a painter, two designers, shared costumes, typos and power failures. Other tests simulate races and disk faults, and compare a painter's replies with and without drafts.

## The code
- **talk** handles a connection, **protocol** parses its lines, and **session** runs them. A painter's requests go to **questions** and **progress**, which use **selection**, **lookups** and **listings**.
- **design** has a costume's parts, lights, picks and marks, and **outfit** joins that to the shared design to calculate each **palette**. **drafts** keeps designs until **book** approves them, **needs** and **losses** find the parts that `*` can't drop, and **approval** reports on that.
- **shot** and **shots** fix a shot's palettes, and **outdated** compares them with the newest.
- **state** has the stored tables, and the rules on every write. **privacy** is the proof that painters see nothing of a draft.

slow/largest.py fills the server to the limits in NOTES.md. With 250,000 finished shots of one character each it used 400 MB, and a lookup took under a millisecond. APPROVE, IMPACT and OUTDATED read every shot, and took 1 to 1.5 seconds, during which other clients waited. With 100 characters in every shot, that was 5 GB and 3 to 5 seconds.

Each edit saves its whole draft. Making 500 picks took 0.2 seconds, but 10,000 with the longest names took 100 seconds and up to 10 GB of disk. A COPY is one edit, and copying 600 picks in such a draft took 11 ms.

Approving `*` is one write, and other clients wait for it. With 400 parts and 199 lightings in each costume, it took half a second for 5 costumes, and 28 seconds and 11 GB of memory for 400. With 300 such costumes, IMPACT passed the server's limit of 10 seconds of computing, and its connection was closed.
