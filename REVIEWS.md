# Reviews

## 2027-01-07, at 43ad205
**No bug found.** I tried:
- 4,000 new seeds each for test/reference.py and test/ends.py. Four failed in ends.py, only on forms
  that README.md and NOTES.md allow: 1/512 rounded the other way (11046 and 11564), and a number such
  as 3355443200 was written `5^2 * 4^(27/2)` (11526 and 11533).
- 5,000 sets of combinations, with whole and fractional powers, against every product whose exponents
  add up to 7 or less. None could be made smaller.
- 600 experiments with twenty physical quantities, thirty limits, drops and ends. None crashed, and
  the slowest took 0.5 s. One with 300 quantities, 600 limits and a `--max` for each took 4 s.
- About 90 odd numbers and dimensions, misused options, links, pipes, a full disk, a byte order mark,
  UTF-16, a file doubled or cut short, and the report as input.

### For the owner to decide
Each of these follows the written rules, but could mislead. The first three begin with this ship:

    quantity drag M L T^-2 = 480000 [N]
    quantity speed L/T = 10 [m/s]
    quantity length L = 150 [m]
    quantity density M L^-3
    quantity viscosity M/(L T)

1. **A `max` can rest on the program's choice with no warning.** Add these lines, and run with
   `--drop Re --max speed --max density`:

       combination Re = speed length density / viscosity
       scale length = 1/4
       same viscosity
       limit scale(drag) <= 1/2
       limit scale(Re) <= 1
       limit speed <= 40

   The `max` speed is 20 m/s, but with `prefer speed length density` it's 40 m/s. `--drop Re` alone
   gets the warning. With the ends it's gone, since Re scales by exactly 1 there. The model does
   match, but that it's the fastest depends on the program's Pi1. Should the warning stay?
2. **A conflict after a drop gets no warning,** though a set that can't hold does. Add these lines,
   which are a correct model by Froude's method, and run with `--drop Re`:

       quantity gravity L T^-2
       combination Re = speed length density / viscosity
       combination Fr = speed^2 / (gravity length)
       scale length = 1/25
       same density viscosity gravity
       model drag = 30.72

   It says "Not similar" and "Fr and Pi1 can't match together", and exits with 1. Only a later table
   has the warning. With `prefer speed length density` it's "Similar apart from Re", and exits with 0.
3. **The Stokes case in README.md is as it says:** 250 m/s with no warning, where keeping the drag
   coefficient gives 25 m/s. You've already chosen to keep that.
4. **A `min` can be the highest value that the tunnel allows.** Take the wing under "Limits" in
   README.md. `--drop Re --min speed` has no effect, since speed is unbounded below. Add `--max lift`
   after it, and the note is gone, and speed is `min` at 90 m/s, its upper limit. So the option that
   was typed first lost, and nothing says so. Likewise `--min density --min chord` marks the biggest
   chord, 0.8 m, as `min`. This belongs to the open question in NOTES.md.
5. **An end's Model column is rounded to the nearest, and not inward.** For that wing, `--min chord`
   shows 0.311111, as the ticket's case asks, but `model chord = 0.311111` is out of reach.

README.md names two more gaps, which I could only reach with made-up input. With powers such as
`M^-8 L^7 T^-6`, the search missed `a b / (c d e)`. Comparing a 5,000-digit number, raised to a power
as long, with a limit took 189 s.

## 2027-01-07, at e69e416
**No bug found in the program,** but one sentence of README.md says too much (1 below). I looked
where the review above didn't:
- 6,000 seeds of test/reference.py with measured numbers, such as 9.80665, 1.789e-5 and 1.0000000001.
  Its own numbers have no prime above 7.
- 1,000 physical experiments, with the report typed back in: its combinations, 673 solved scales, 1,646
  ends of ranges, and 550 bounds that a limit "would have to be". All held, and shuffling the lines
  changed no verdict.
- The same 1,000 against builds of 623802c, 4598c60 and 751160a, for rules 9, 12 and 14 in NOTES.md.
  Only the warnings that the tickets asked for differ.
- 20,000 files with stray characters, control codes or huge exponents put in. None crashed or hung.
- 2,000 sets of six quantities with favorites, and about half with a combination of my own, against
  a brute-force search. None could be made smaller, or use better favorites.
- 200 experiments with over twenty quantities, powers of up to 15 decimal places, 17-digit values,
  thirty limits and four ends. The slowest took 1.4 s.
- Options before the file, keywords as names, wide letters, and escape codes in units.

### For the owner to decide
1. **The warning misses a second case, in which the order of the lines decides the model.** README.md
   says that it "misses one case", which needs a combination of your own. This file has none:

       quantity current L/T
       quantity wind L/T
       quantity length L = 150 [m]
       quantity gravity L T^-2
       prefer length gravity
       same gravity
       scale current = 1/5
       scale wind = 1/2

   Dropping Pi1, the ratio of the two speeds, allows a model of 6 m. Swap the first two lines, and the
   same drop allows 37.5 m. Neither table has a warning. The program keeps the Froude number of
   whichever speed is listed first, and by your rule either counts as your choice. So the output is as
   the rule says. Should it warn when a dropped combination is the program's choice? If not, README.md
   and rule 8 in NOTES.md should name this case too.
2. **`M/L*T` is read as `M T / L` with no word,** though `M/L T` is refused as ambiguous. That's the
   usual order of operations, and a test asks for it, but viscosity is often written kg/m*s:

       quantity speed L/T = 70 [m/s]
       quantity chord L = 1.6 [m]
       quantity density M/L^3
       quantity viscosity M/L*T
       scale chord = 1/4
       same density viscosity

   This is "Similar" at 1.09375 m/s, where the Reynolds number needs 280 m/s.
3. **One stray space gets a root past the refusal.** `20^1/2` is refused, but `20^1/ 2` and `20^1 /2`
   are both 10. That's just what your ticket asked for.
4. **A decimal power can make a near miss look large.** Take `depth L`, `g L/T^2` and Manning's
   `n T L^-0.333`, with scales of 1/64, 1 and 1/2. Then n is 0.14% from a match, but the conflict
   says "scales it by 1/4", since its combination has `n^1000`. A combination of your own needs whole
   exponents too, so the way around it is to write `L^(-1/3)`.
