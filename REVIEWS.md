# Reviews
The owner has decided every case below. Cases 1, 2 and 5 of the first review and 1, 2 and 7 of the second were fixed, and the others are accepted as they are.

## 2027-01-07, after COPY was added
**No bug was found.** These were tried on the built server:
- COPY repeated, from `normal`, to and from shared lightings, refused, stale, and when the disk refused the write. Exceptions, marks, and approving `*` while another draft was open.
- Full-width text, Shift-JIS, malformed colors and saturations, episodes whose names begin alike, a line that was cut off or too long, strangers, and a painter sending a designer's commands.
- 15 kills while one designer approved `*` and four connections opened and finished shots. No confirmed approval was lost, the costumes always matched, and all 2,027 shots kept their colors.
- A second server on the same folder, a folder reached through a link or replaced while in use, a damaged data file, and data saved before sharing was added.
- 420 costumes with 61 lightings each, and 150 approvals of one `*`. No command that was timed then took over 1.5 seconds, and a restart took 3.

### For the owner to decide
Each of these was seen, and each is what README.md or NOTES.md says or implies. They could still hurt someone, and the likeliest come first.

1. **Copying again doesn't bring a changed pick.** Send `PICK dusk hair shadow #301828`, `COPY dusk roof`, `PICK dusk hair shadow #401020` and `COPY dusk roof`. The reply is a plain `OK`, but roof keeps `#301828`, which only the first COPY put there. `COPY normal roof` keeps it too. This is the open question in NOTES.md. Should COPY replace such picks, or say that it kept some?
2. **A copy of a shared lighting loses the shared picks, with a plain `OK`.** In the ticket's case 5, the skin's shadow is `#C07060` in dusk and `#D57D5B` in pier, and picking it in pier gets `ERR shared`. The ticket asks for this. Should the reply warn of it?
3. **A part that's added after a shot opens is never tracked for that shot.** Open a shot, and approve a new part `tie`. `COLOR tie` gets `ERR missing` and CHANGES gets `LIST 0`, so the painter has only NEWEST to go by. Finish the shot and change the tie, and APPROVE gets `LIST 0`. Should a shot gain new parts?
4. **A mistyped SHOT leaves the earlier shot selected.** After `SHOTT 2` is refused, COLOR answers from the earlier shot, and FINISH finishes it. Should a typo clear the selection, as it ends drafting mode?
5. **Dropping a part from `*` drops its mark in a costume that still has both parts.** `*` has `DISTINCT hair skin`, and a costume has its own skin. `UNPART skin` in `*` is approved with no word of that costume, which can then approve a skin that equals its hair. Should CHECK name the costume, as it does for the costume's own marks?
6. **A designer can approve colors that they haven't seen.** A previews dusk in a costume's draft, and B approves `*` with a green dusk. A's APPROVE isn't stale, and the costume's own parts come out green. Should A be told?
7. **A new mark doesn't reach an open shot.** If hair and brow were equal when it opened, WHICH still gives both after they've been made distinct.
8. **A costume that was named `*` before sharing was added becomes the shared one, but only in part.** With such data, another costume's PREVIEW had the parts of `*`, while NEWEST lacked them and its lightings. Approving `*` again mended that. This matters only if someone had used that name.
9. **At the limits, IMPACT gives no answer.** With 300 of the largest costumes, IMPACT on the largest `*` reset the connection.

### What README.md called proved
In a scratch copy, all 144 claims were still proved with three slips put in together: a draft's revision never changed, so that no edit made it stale; PICK replied `OK` and did nothing; and the lists PAINTERS and DESIGNERS were swapped. The program has none of these slips. README.md has to list those three jobs as only tested.

## 2027-01-07, a second look at the same code
**No bug was found.** This review tried, on the built server, what the one above didn't:
- Empty, malformed and overlapping lists of tokens, 200 sign-ins by one designer, and `DATA_THERE=1` with no data.
- Variant kanji, wave dashes, `ß`, a full-width `＊`, tabs, CRLF, a lone CR, and two pasted lines that had run together.
- A shot that was replanned or retaken while a painter had it selected, a draft that another designer discarded, and a freed outline color.
- Eight designers who picked and approved in one draft at once, and lost none of their 600 picks. 1,000 painters who opened one shot together, and all got the same colors.
- A client that stopped reading, one that stopped in mid-line, one that closed its side after 3,000 lines, and 200 that hung up right after APPROVE. After a SIGTERM during 30,000 PLAN lines, as many were saved as had been confirmed.
- Filling the memory and then restarting. Painters went on working, and the last approval was kept. Each of 60 copies of a data folder that was being written started, and had the last confirmed edit.
- Pasting a REVIEW of 5,611 lines into another costume, which took 16 seconds and was the same after a kill.
- OUTDATED for 300 costumes in one batch, over 72,800 shots. It took a minute, and no painter's lookup waited over half a second. The 400th approval of a `*` with 10 costumes and 41 lightings took 2 seconds, with 930 MB of memory in use.

### For the owner to decide
Each of these was seen, and none breaks a rule in SPEC.md, README.md or NOTES.md. The worst come first.

1. **A refused edit doesn't stop a pasted APPROVE.** Give hair and brow the same colors, and send `DISTINCT hair brwo` and APPROVE. The mark gets `ERR missing`, and the two parts are approved with equal colors. Should a refused edit end drafting mode, as an unknown command does?
2. **A DRAFT that runs into the line before it sends colors to the wrong character.** That happens when a paste or a file has no final newline. In the draft of `葵 制服`, `PART tie 111111 222222 333333DRAFT 蓮 私服` gets `ERR usage`. The `PART hair …` and APPROVE that follow then give 葵 the hair of 蓮. Rule 9 doesn't count this as a mistyped command. Should it?
3. **RETAKE can't be taken back, and a painter isn't told of it.** After a RETAKE of the wrong shot, REOPEN gets `ERR stage`, OUTDATED drops the shot, and nothing says which version it had. Once anyone opens it again, a painter who still has it selected gets the new colors from COLOR, with a plain `OK`. Should REOPEN work until the shot opens again?
4. **DISCARD can drop the picks of another designer who is still at work.** A picks a color, and B sends DRAFT, which says `resumed`, and DISCARD. A gets `ERR stale`, and the pick is gone for good. Should a discarded draft be recoverable?
5. **An outline color can be lost for good.** Send `UNRESERVE #000000`, approve a part that has it, and then approve the part with another color. `RESERVE #000000 outline` gets `ERR conflict` from then on, though no shot ever used that version. Should only the newest versions, and those that a shot has, count?
6. **PLAN replaces a planned shot's whole plan with a plain `OK`,** so a mistyped shot number erases another shot's lighting and cast. Should the reply say that it replaced one?
7. **`CHARACTERS b`, typed for `CHARACTER b`, leaves the earlier character selected.** It gets `ERR usage`, and COLOR then gives that character's colors. This is like case 4 of the review above, but the command is a known one. Should it clear the selection?
8. **The two wave dashes make different names.** After `PLAN 3 10〜12 …` with U+301C, `SHOT 10～12` with U+FF5E gets `ERR missing`. They look alike, and Japanese keyboards differ in which they give. Should they be one character?
