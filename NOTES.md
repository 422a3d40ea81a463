# Notes

## Open questions
- **What has a shot "used"?** Taken as every color in the palettes that it opened with, whether or not anyone looked it up, since a painter can also copy a color from an earlier drawing. So approval may list a shot in which the changed part is never seen.
- **Does approval list a shot that an earlier approval put out of date?** Yes, until it's retaken, and the line says `earlier` in place of `new`. Otherwise a shot that was still open at that approval would never be listed.
- **What is a scene?** Taken as its lighting. A shot names one lighting, such as `dusk` or `ep3-rooftop`, and a costume for each character.
- **How far does "distinct" reach?** A mark joins two parts of one costume, and covers all three tones of both, within each lighting. It doesn't compare two characters or two lightings.
- **What if a new mark is broken by the palette of a shot that's already open?** The shot keeps its palette. The mark holds from its approval on.
- **What if a calculated color is reserved, or equals a distinct part's?** The draft can't be approved until the designer changes it. The server never moves a color by itself.

## Rules that must always hold
1. A color that I picked by hand stays as I picked it, however its palette is recalculated.
2. No approved color is ever a reserved outline or transparency color.
3. Two parts that I marked as distinct never share a value in a palette that I approve.
4. While my shot is open, it keeps the colors that it started with.
5. Approval tells me of every finished shot that used a color that's now changed, and of no other.
6. Only a color designer changes colors, and painters see none until it's approved.
7. What the server has confirmed is never lost, and an approval is saved whole or not at all.

## Other rules
