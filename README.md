# Animation Paint Dictionary
This is a TCP server that gives animation painters the exact colors for a character, so that hundreds of drawings match. A color designer enters each costume's normal colors, derives dusk, night and other palettes from them, and approves the result. Painters then look the colors up. When an approval changes a color, the server lists the finished shots that used the old one.

## The words it uses
- A character's *costume* is made of *parts*, such as hair or a tie. Each part has three *tones*, which are `base`, `shadow` and `highlight`.
- A *lighting*, such as `normal` or `dusk`, is the light in a scene. A *palette* is all of a costume's colors under one lighting.
- A *pick* is a color that the designer chose by hand, in place of the calculated one.
- A *mark* says that two parts are distinct, so they may never have a color in common.
- A *reserved* color is kept for outlines or transparency, so no palette may have it. A *conflict* is a color that's reserved or that breaks a mark.
- A *draft* holds the edits that a designer makes to a costume in *drafting mode*, which painters don't see. Approving it gives each changed palette a new *version*.
- A *shot* belongs to an episode, and has one lighting and a costume for each character. It's first *planned*, then *open*, and then *finished*. It keeps the versions that it opened with.

## Running it
    stet build
    export PAINTERS=ken:painter-token-0123456789 DESIGNERS=michiyo:designer-token-0123456789
    tmp/main --listen 127.0.0.1:7000

Each variable is a list of `name:token`, separated by commas. Make real tokens from 16 random bytes. Nothing is encrypted, so keep the server on the studio's own network.

The server saves to the folder that `DATA` names, or to ./data. After the first start, set `DATA_THERE=1`, or a missing folder gives an empty dictionary.

**To back up,** stop the server with Ctrl-C or SIGTERM, copy that whole folder to another machine, and start the server again. To restore, stop it and put the copy in the folder's place. The server can't tell that you've made such a copy, so its log goes on warning that it knows of no backup.

## An example
Connect with a line client, as in `nc 127.0.0.1 7000`, and type what follows each `>`. Each LOGIN begins a new connection. First, a designer makes a dusk palette for 葵 in her uniform, 制服, and plans shot 010 of episode 3:

    > LOGIN designer-token-0123456789
    OK designer michiyo
    > DRAFT 葵 制服
    OK drafting 葵 制服
    > PART hair #5A3C32 #3C2823 #96705A
    OK
    > PART skin #FFE1C8 #E6AF96 #FFF5EB
    OK
    > DISTINCT hair skin
    OK
    > DERIVE dusk
    OK
    > PICK dusk hair shadow #301828
    OK
    > APPROVE
    LIST 0 approved normal:v1 dusk:v1
    > PLAN 3 010 dusk 葵 制服
    OK

A painter opens the shot, looks up its colors, and finishes it:

    > LOGIN painter-token-0123456789
    OK painter ken
    > EPISODE 3
    OK 3
    > SHOT 010
    OK 010 planned dusk
    > OPEN
    OK
    > CHARACTER 葵
    OK 葵 制服 dusk v1
    > COLOR hair
    OK #532B1E #301828 #8A5037
    > WHICH #D57D5B
    LIST 1
    skin shadow
    > FINISH
    OK

The designer makes dusk redder. The picked shadow stays, and the approval lists the shot:

    > LOGIN designer-token-0123456789
    OK designer michiyo
    > DRAFT 葵 制服
    OK drafting 葵 制服
    > DERIVE dusk #F0A080 90
    OK
    > PREVIEW dusk
    LIST 2
    hair #53261A #301828* #8A472F
    skin #EE8E66 #D56F4D #EF9A77
    > APPROVE
    LIST 1 approved dusk:v2
    3 010 dusk v1 new

## Commands
A request is one line of UTF-8 words, and the first has to be `LOGIN token`. The reply is `OK …`, `ERR code message`, or `LIST n …` followed by n lines. A color is written `#RRGGBB`, and you may leave out the `#`. NOTES.md has the finer rules and the limits.

| For everyone | What it does |
|-|-|
| `EPISODES`, `SHOTS`, `CHARACTERS` | Lists what can be selected. |
| `EPISODE name`, `SHOT name`, `CHARACTER name` | Selects one. |
| `OPEN` | Starts the shot, with the newest palettes. |
| `COLOR part [tone]` | Gives the part's three tones, or one of them. |
| `WHICH color` | Lists each part and tone with exactly that color. |
| `PALETTE` | Lists all of the character's colors in this shot. |
| `CHANGES` | Lists each color that differs in the newest version: part, tone, this shot's color, and the new one or `removed`. |
| `FINISH` | Finishes the shot. The reply is `OK outdated character …` if their colors have changed since it opened. |
| `OUTDATED character costume` | Lists the open and finished shots whose colors have changed: episode, shot, lighting, version and stage. |
| `PALETTES`, `NEWEST character costume lighting` | Lists the newest palettes, or shows one. Paint from the shot's, and not from these. |
| `RESERVED`, `HELP`, `QUIT` | Lists the reserved colors, lists the commands, or disconnects. |

| For designers | What it does |
|-|-|
| `PLAN episode shot lighting character costume …` | Adds a shot, or replaces its plan. An open shot can only gain characters. |
| `UNPLAN episode shot` | Removes a planned shot. |
| `REOPEN episode shot` | Makes a finished shot open again, with the plan and palettes that it had. |
| `RETAKE episode shot` | Makes a finished shot planned again, so that it next opens with the newest palettes. |
| `RESERVE color outline\|transparency`, `UNRESERVE color` | Reserves or frees a color. At first, #000000 is the outline and #FFFFFF is transparency. |
| `DRAFT character costume` | Enters drafting mode, in the costume's one draft, whoever began it. If the reply ends in `resumed`, the draft has unapproved edits, so read REVIEW before you approve it. |
| `DRAFTS` | Lists the drafts. |

| In drafting mode | What it does |
|-|-|
| `PART part base shadow highlight` | Sets a part's colors under `normal`. Every other lighting is calculated from them. |
| `DERIVE lighting [tint saturation]` | Adds or recalculates a lighting. Each color keeps that percent of its saturation, and is multiplied by the tint. `dusk` alone is `#F0B496 90`, and `night` is `#6478B4 60`. |
| `COPY from to` | Adds or recalculates the lighting `to`, with the tint, saturation and picks of `from`. **A pick that `to` already has is kept,** so UNPICK it first for an exact copy. The reply ends in `differs` if any color is then different in the two. |
| `PICK lighting part tone color` | Picks one color by hand. |
| `DISTINCT part part` | Marks two parts. |
| `UNPART part`, `UNDERIVE lighting`, `UNPICK lighting part tone`, `UNDISTINCT part part` | Removes one of those. |
| `PREVIEW lighting` | Shows its colors, with `*` after each pick. |
| `REVIEW` | Shows the draft as commands, which can be pasted into another costume's. |
| `CHECK` | Lists the conflicts that stop approval, up to 1,000. |
| `APPROVE` | Approves every lighting, and names the new versions. It lists the costume's finished shots whose colors have changed: episode, shot, lighting, version, and `new` if this approval changed them or else `earlier`. |
| `IMPACT` | Gives APPROVE's reply, without approving. |
| `LEAVE`, `DISCARD` | Leaves the mode, and keeps or drops the draft. |

**To change a part's colors, send PART alone.** UNPART and then PART of the same part ends its picks and marks, and nothing stops you from approving that. In a draft of the shared costume `*`, described below, it ends the part's shared marks in every costume.

### When a request is refused
A refused request changes nothing that's saved. src/rejection.stet explains the codes, apart from `login`, `busy`, `long` and `down`, which close the connection. After `down` or no reply, a write may or may not have been saved.

A mistyped command or a refused edit ends drafting mode, so that the lines pasted after it can't change the wrong costume or approve half of a change. Send DRAFT again to go on. Do the same after `ERR stale`, which means that another connection has changed the draft. Likewise, a refused EPISODE, SHOT or CHARACTER leaves nothing selected at that level or below.

**End each pasted file with a newline.** A PLAN that runs into the next file's DRAFT, as in `PLAN 3 010 dusk 葵 制服DRAFT 蓮 私服`, can read as a real plan. The lines after it then go to the earlier draft.

## Sharing among costumes
The costume named `*` holds what a character's costumes share, and is drafted, approved and planned like any other. Each of their other costumes, present or future, has the parts, lightings and marks of the approved `*`. Only the draft of `*` can pick a shared part's colors or remove anything shared.

A costume's own part or lighting with a shared name is an *exception*, such as tanned skin. Such a part takes the shared one's place, without its picks. Such a lighting colors only the costume's own parts.

Approving `*` recalculates all of the character's approved costumes, and a conflict in any of them stops it. So does dropping a part that a costume relies on:
- CHECK says `costume needs part` if one of the costume's own marks would be left without that part.
- It says `costume loses part part` if a shared mark would end though the costume still has both parts. Mark them in that costume, or first approve an UNDISTINCT in `*`.

To move 葵's hair into `*`, carry on from the example. Copy the hair's lines from the uniform's REVIEW, with its picks and their lightings:

    > DRAFT 葵 *
    OK drafting 葵 *
    > PART hair #5A3C32 #3C2823 #96705A
    OK
    > DERIVE dusk #F0A080 90
    OK
    > PICK dusk hair shadow #301828
    OK
    > APPROVE
    LIST 1 approved */normal:v1 */dusk:v1 except 制服/hair 制服/dusk
    3 010 dusk v1 earlier 制服

Then remove the exceptions that follow `except`. This drops the uniform's own picks for the hair, which is why they were copied first:

    > DRAFT 葵 制服
    OK drafting 葵 制服
    > UNPART hair
    OK
    > UNDERIVE dusk
    OK
    > APPROVE
    LIST 1 approved
    3 010 dusk v1 earlier

No version is named, so no color has changed. From now on, one approval changes the hair in every costume.

## What's proved
`stet prove` shows that these hold for every input.

### The colors that painters get
- **Hand picks.** A pick stays until the designer replaces it, removes it or its part or lighting, or discards it unapproved. A costume's newest palettes have its own approved picks, and those of the parts that it takes from `*`. Each other color is the part's normal color under that lighting.
- **Reserved colors.** No version of an approved palette has a reserved color.
- **Distinct parts.** Two parts with an approved mark have no color in common in the newest palettes. A mark stays until the designer removes it or one of its parts, or discards it unapproved.
- **Shared costumes.** In each lighting of `*`, a shared part has the same newest colors in every costume that has no exception to it. No approval drops a shared part that a costume needs, or whose mark it would lose. No edit or approval changes another costume's draft or its own approved design.

### Shots
- **Open shots.** Each character gets the newest palette when the shot opens or they join it, and keeps it until the shot is retaken. An approved palette is never changed or removed.
- **Reopened shots.** REOPEN gives a finished shot back with the same plan and palettes, and changes no other shot.
- **Lookups.** COLOR, WHICH, PALETTE and CHANGES answer exactly from the selected shot's palette for the selected character.
- **Finished shots.** APPROVE and IMPACT list exactly the finished shots in which one of the costume's colors is now different or gone, and say `new` exactly when this approval changed such a color. FINISH names exactly the characters who have one.

### Drafts
- **Roles.** No request runs before a token is accepted. A painter can only read, open a shot and finish one, and drafts make no difference to their replies.
- **Approval.** APPROVE approves the costume's saved draft, and IMPACT saves nothing. The rules refuse a draft only if it's stale, has no parts of its own, has a conflict, or drops a shared part that a costume relies on.
- **Unapproved edits.** DRAFT says `resumed` exactly when the draft differs from the approved design.
- **Copies.** COPY changes only the lighting `to`, where the costume's own parts then look as they do in `from`, apart from earlier picks. It says `differs` exactly when some color does.

### Slips
- **Mistyped commands** and **refused edits** end drafting mode, unless the edit was refused as `stale`. Only DRAFT starts the mode, and outside it nothing is edited, approved or discarded.
- **Selections.** A refused EPISODE, SHOT or CHARACTER, or its plural with words after it, leaves nothing selected at its level or below. No other command changes the selection.

The proofs trust the library's storage and its check of a token. They begin with an empty data folder, so they don't vouch for old or hand-edited data, and they say nothing of a request that panics. They also don't rule out that a painter notices a designer's work from a slow reply or a full disk.

## What's only tested
- Reading a line is only tested, and so are the lighting formula, finding the `*` that a costume builds on, and reading and writing names and colors. The proofs rely on that same code.
- It's only tested that a valid request is accepted, that a designer's command is carried out as it was typed and does nothing else, and that the limits hold. Only slow/largest.py reaches the limit on shots.
- The replies that aren't named above are only tested. That includes the rows of CHECK and PREVIEW, an approval's first line, the messages of refusals, and that rows come in order and once each.
- It's only tested that a draft goes stale when another connection changes it, and stays stale.
- It's only tested that the tokens in PAINTERS and DESIGNERS get those roles, and that the session does nothing for a painter but call the proved functions.
- It's only tested that confirmed writes survive a crash, and that an edit or an approval is saved whole or not at all.

`stet test --scripts` runs the tests. They simulate races, crashes and disk faults, compare the server with a plain model over random days, and play this page's examples.

## Speed at the limits
slow/largest.py fills the server to its limits, and times each command. These are the slow cases:
- With 250,000 finished shots, a lookup takes under a millisecond, but APPROVE, IMPACT and OUTDATED make other clients wait for 1 to 1.5 seconds, and the server uses 400 MB. With 100 characters in every shot, that's 3 to 5 seconds and 5 GB.
- Each edit saves its whole draft, so 10,000 picks with the longest names take 100 seconds and up to 10 GB of disk.
- Other clients wait while `*` is approved. That takes half a second for 5 of the largest costumes, and 28 seconds and 11 GB of memory for 400. With 300, IMPACT passes the server's limit of 10 seconds of computing, and its connection is closed.
