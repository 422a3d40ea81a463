# Reviews

## 2027-01-07, after COPY was added
**No bug was found.** These were tried on the built server:
- COPY repeated, from `normal`, to and from shared lightings, refused, stale, and when the disk refused the write. Exceptions, marks, and approving `*` while another draft was open.
- Full-width text, Shift-JIS, malformed colors and saturations, episodes whose names begin alike, a line that was cut off or too long, strangers, and a painter sending a designer's commands.
- 15 kills while one designer approved `*` and four connections opened and finished shots. No confirmed approval was lost, the costumes always matched, and all 2,027 shots kept their colors.
- A second server on the same folder, a folder reached through a link or replaced while in use, a damaged data file, and data saved before sharing was added.
- 420 costumes with 61 lightings each, and 150 approvals of one `*`. No command that was timed then took over 1.5 seconds, and a restart took 3.

### For the owner to decide
Each of these was seen, and each is what README.md or NOTES.md says or implies. They could still hurt someone, and the likeliest come first.

1. **Copying again doesn't bring a changed pick.** Send `PICK dusk hair shadow #301828`, `COPY dusk roof`, `PICK dusk hair shadow #401020` and `COPY dusk roof`. The reply is a plain `OK`, but roof keeps `#301828`, which only the first COPY put there. `COPY normal roof` keeps it too. This is the open question in NOTES.md. Should COPY replace such picks, or say that it kept some?
2. **A copy of a shared lighting loses the shared picks, with a plain `OK`.** In the ticket's case 5, the skin's shadow is `#C07060` in dusk and `#D57D5B` in pier, and picking it in pier gets `ERR shared`. The ticket asks for this. Should the reply warn of it?
3. **A part that's added after a shot opens is never tracked for that shot.** Open a shot, and approve a new part `tie`. `COLOR tie` gets `ERR missing` and CHANGES gets `LIST 0`, so the painter has only NEWEST to go by. Finish the shot and change the tie, and APPROVE gets `LIST 0`. Should a shot gain new parts?
4. **A mistyped SHOT leaves the earlier shot selected.** After `SHOTT 2` is refused, COLOR answers from the earlier shot, and FINISH finishes it. Should a typo clear the selection, as it ends drafting mode?
5. **Dropping a part from `*` drops its mark in a costume that still has both parts.** `*` has `DISTINCT hair skin`, and a costume has its own skin. `UNPART skin` in `*` is approved with no word of that costume, which can then approve a skin that equals its hair. Should CHECK name the costume, as it does for the costume's own marks?
6. **A designer can approve colors that they haven't seen.** A previews dusk in a costume's draft, and B approves `*` with a green dusk. A's APPROVE isn't stale, and the costume's own parts come out green. Should A be told?
7. **A new mark doesn't reach an open shot.** If hair and brow were equal when it opened, WHICH still gives both after they've been made distinct.
8. **A costume that was named `*` before sharing was added becomes the shared one, but only in part.** With such data, another costume's PREVIEW had the parts of `*`, while NEWEST lacked them and its lightings. Approving `*` again mended that. This matters only if someone had used that name.
9. **At the limits, IMPACT gives no answer.** With 300 of the largest costumes, IMPACT on the largest `*` reset the connection.

### What README.md called proved
In a scratch copy, all 144 claims were still proved with three slips put in together: a draft's revision never changed, so that no edit made it stale; PICK replied `OK` and did nothing; and the lists PAINTERS and DESIGNERS were swapped. The program has none of these slips. README.md has to list those three jobs as only tested.
