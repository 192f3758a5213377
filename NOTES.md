# Notes

## Open questions about the spec
None.

## Rules that must always hold
1. Every combination has exactly zero mass, zero length and zero time.
2. No combination can be built from the others.
3. No combination is missing: every unitless product can be built from those that are listed.
4. Scales are exact until they are displayed, so rounding never makes or hides a conflict. A near
   miss is a conflict, and the report says how near it is.
5. A model is called similar only if every required combination matches.
6. The settings never change what I said the tunnel can't change.
7. A conflict is reported only if no settings could match all of its combinations.
8. After a drop that leaves the model distorted, settings that rest on a combination that counts as
   the program's choice always carry the warning, and no others do. After any drop, a set that can't
   hold or a list of conflicts carries it just if it has such combinations, and it names just those.
   `--max` and `--min` never add or remove a warning, so a table is judged as it is without them.
   README.md says what counts as my choice, and when that can be one that the program picked.
9. A table is offered only if some matching settings keep every limit exactly, and "out of reach"
   is said only if none do. A value exactly on its limit is within it.
10. Every value in a range, as it's shown, can be had in settings that match and keep every limit.
    So its ends are never rounded the wrong way, and nor is the bound that a limit would have to be.
11. A setting that's marked `max` or `min` has its exact scale, and never a rounded one. If it has no
    note, it's at that end of its whole range.

## Other rules
- Favorites are the repeating variables: the exponents of the other quantities are kept small first,
  and the sum of all exponents second. The favorites' order only breaks ties.
- Every combination is required until it's dropped, and a drop is always allowed.
- A combination that the program finds has its first-listed quantity above the fraction bar.
- Pi1, Pi2 and so on are numbered simplest first, and with the better favorites first in a tie.
- If there's a choice of which settings to leave free, the favorites are, best first.
- The report has one conflict for each combination that can't match along with the earlier ones
  that can, and not every set that conflicts. Every single drop that would be enough is shown.
- If no combination is required, the model isn't called similar, and the exit code is 0 unless the
  limits are out of reach.
- If several sets can't hold within the limits, one is shown, and it may not be the shortest.
- Limits don't change which settings are free or which tables get the warning, even if they leave
  just one value.
- `--max` and `--min` add nothing to a report that has no table, but their names are still checked.
- A line ends with LF, CR LF or CR.
- A quantity's scale can be given only once, even if the two lines would agree.
- `a / b c`, `a / b (c)`, `1:100/3` and `1:4*10^3` are refused as ambiguous. Parentheses nested
  about 100 deep are refused too, and so are `2 (1/2)` and `70 (m/s)` as numbers.
- If a line is refused at a character that the file's forms have no use for, such as the last of
  `ρ₀` or `L²`, the message shows it and its Unicode number. So it does for a misplaced `<` or `>`.
- Rounded values have six significant digits. One that floats can't be trusted with, such as 1e400,
  is shown only in its exact form. One that is halfway, such as 0.1234575, may round either way.
  A scale that would round to 1, but isn't 1, is shown with its miss, as in `~ 1 + 1.80898e-06`.
