# Animation Paint Dictionary
A TCP server that gives animation painters the exact colors for a character, costume and scene. A color designer drafts dusk, night and other palettes from the normal colors, and approving them lists the finished shots that are now out of date.

## Running it
    stet build
    export PAINTERS=ken:painter-token-0123456789 DESIGNERS=michiyo:designer-token-0123456789
    tmp/main --listen 127.0.0.1:7000

Each variable is a list of `name:token`, separated by commas. Make real tokens from 16 random bytes. Nothing is encrypted, so keep the server on the studio's own network. It saves to the folder that DATA names, or ./data.

Connect with a line client, as in `nc 127.0.0.1 7000`. Here `>` marks what's typed. A designer makes a dusk palette, and plans a shot:

    > LOGIN designer-token-0123456789
    OK designer michiyo
    > DRAFT 葵 制服
    OK drafting 葵 制服
    > PART hair #5A3C32 #3C2823 #96705A
    OK
    > PART skin #FFE1C8 #E6AF96 #FFF5EB
    OK
    > DISTINCT hair skin
    OK
    > DERIVE dusk
    OK
    > PICK dusk hair shadow #301828
    OK
    > PREVIEW dusk
    LIST 2
    hair #532B1E #301828* #8A5037
    skin #EE9F77 #D57D5B #EFAD8B
    > APPROVE
    LIST 0 approved normal:v1 dusk:v1
    > PLAN 3 010 dusk 葵 制服
    OK

A painter paints it:

    > LOGIN painter-token-0123456789
    OK painter ken
    > EPISODE 3
    OK 3
    > SHOT 010
    OK 010 planned dusk
    > OPEN
    OK
    > CHARACTER 葵
    OK 葵 制服 dusk v1
    > COLOR hair
    OK #532B1E #301828 #8A5037
    > WHICH #D57D5B
    LIST 1
    skin shadow
    > FINISH
    OK

The designer makes dusk redder. The hand-picked shadow stays, and the shot is listed:

    > LOGIN designer-token-0123456789
    OK designer michiyo
    > DRAFT 葵 制服
    OK drafting 葵 制服
    > DERIVE dusk #F0A080 90
    OK
    > APPROVE
    LIST 1 approved dusk:v2
    3 010 dusk v1 new
    > NEWEST 葵 制服 dusk
    LIST 2 葵 制服 dusk v2
    hair #53261A #301828 #8A472F
    skin #EE8E66 #D56F4D #EF9A77

## The protocol
A request is one line of UTF-8 words, and the first has to be `LOGIN token`. The reply is `OK …`, `ERR code message`, or `LIST n …` followed by n lines. A color is `#RRGGBB`, and a tone is `base`, `shadow` or `highlight`.

A refused request changes nothing that's saved. src/rejection.stet explains the codes, apart from these: `unsaved` means that the disk or memory is full or failing, and `login`, `busy`, `long` and `down` close the connection. After `down` or no reply, a write may or may not have been saved.

| Painters and designers | |
|-|-|
| `EPISODES`, `SHOTS`, `CHARACTERS` | List what can be selected |
| `EPISODE name`, `SHOT name`, `CHARACTER name` | Select one |
| `OPEN` | Start the shot, which fixes its palettes at the newest versions |
| `COLOR part [tone]` | The part's base, shadow and highlight, or one of them |
| `WHICH color` | Each part and tone with exactly that color. A reserved color gives `LIST 0 outline` or `LIST 0 transparency` |
| `PALETTE` | All of the character's colors in this shot |
| `CHANGES` | Each color that differs in the newest version: part, tone, this shot's color, and the new one or `removed` |
| `FINISH` | Finish the shot. The reply is `OK outdated character …` if their colors have changed since it opened |
| `OUTDATED character costume` | The open and finished shots whose colors have changed: episode, shot, lighting, version and stage |
| `PALETTES`, `NEWEST character costume lighting` | List the newest approved palettes, or show one. Paint from the shot's, and not from these |
| `RESERVED`, `HELP`, `QUIT` | List the reserved colors, list the commands, or disconnect |

| Designers | |
|-|-|
| `PLAN episode shot lighting character costume …` | Add a shot, or replace its plan. An open shot's can only gain characters |
| `UNPLAN episode shot` | Remove a planned shot |
| `RETAKE episode shot` | Make a finished shot planned again, so that it next opens with the newest palettes |
| `RESERVE color outline\|transparency`, `UNRESERVE color` | At first, #000000 is the outline and #FFFFFF is transparency |
| `DRAFT character costume`, `DRAFTS` | Enter drafting mode for a costume, or list the drafts |

| In drafting mode | |
|-|-|
| `PART part base shadow highlight` | Set a part's colors under the lighting `normal`. Every other lighting is calculated from them |
| `DERIVE lighting [tint saturation]` | Add or recalculate a lighting. Each color keeps that percent of its saturation, and is multiplied by the tint. `dusk` alone is `#F0B496 90`, and `night` is `#6478B4 60` |
| `PICK lighting part tone color` | Pick one color by hand |
| `DISTINCT part part` | Mark two parts as never sharing a value |
| `UNPART part`, `UNDERIVE lighting`, `UNPICK lighting part tone`, `UNDISTINCT part part` | Remove one of those |
| `PREVIEW lighting` | Its colors, with `*` after those picked by hand |
| `REVIEW` | The draft as commands, which can be pasted into another costume's |
| `CHECK` | The conflicts that stop approval, up to 1,000 |
| `APPROVE` | Approve all of its lightings. The first line names the new versions, and the rest are the costume's finished shots whose colors have changed: episode, shot, lighting, version, and `new` if this approval changed them or else `earlier` |
| `IMPACT` | What `APPROVE` would reply, without approving |
| `LEAVE`, `DISCARD` | Leave the mode, and keep or drop the draft |

## What's proved
The proofs take the word of the library's store for how its tables work.
- **Hand picks.** No edit changes a hand-picked color, unless it picks or unpicks that color, or removes its part or lighting. After an approval, the costume's newest palettes have all of the draft's picks. That the next draft starts with them is only tested.
- **Reserved colors.** No command leaves a reserved color in any version of an approved palette, whether the palette or the reservation comes first.
- **Distinct parts.** A mark stays until it or one of its parts is removed. After an approval, no tone of a marked part equals any tone of the other, in any of the costume's newest palettes.
- **Open shots.** A shot opens with the newest palette for each character's costume and its lighting. No command gives it another until it has been finished and retaken, and none changes or removes an approved palette. Those two are also checked on every write.
- **Finished shots.** Approval finds exactly the finished shots that have a color of that costume's which is different or gone in the newest version.
- **WHICH** finds exactly the parts and tones of a palette that have the color.

The rest is only tested, partly against a plain model and under simulated crashes and races. That includes sign-in and who may do what, parsing requests and writing replies, that a lookup uses the selected shot's palette, the lighting formula, that a draft with no conflicts is accepted, the words `new` and `earlier`, and that confirmed writes survive a crash.

## The code
- **talk** handles a connection, **protocol** parses its lines, and **session** runs them. A painter's requests go to **questions** and **progress**, which use **selection**, **lookups** and **listings**.
- **design** has a costume's parts, lights, picks and marks, and calculates each **palette**. **drafts** keeps designs until **book** approves them, and **approval** reports on that.
- **shot** and **shots** fix a shot's palettes, and **outdated** compares them with the newest.
- **state** has the stored tables, and the rules on every write.

slow/largest.py fills the server to the limits in NOTES.md. With 250,000 finished shots of one costume it used 400 MB, and a lookup took under a millisecond. An approval that listed them all took a second, during which other clients waited.
