# similitude

similitude is a command for engineers who test scale models, as in a wind tunnel or a towing tank.
A model behaves like the real thing if each unitless combination of its quantities, such as the
Reynolds number, has the same value in both. You list the quantities and say what your tunnel can't
change. The program finds the combinations, and solves for the settings that make them match. If they
can't all match, it shows the conflict, and what giving up each side would allow.

## Solving for a model

Build the program from the top of this folder:

    stet build -o tmp/similitude

Then describe your experiment in a file. This one gives each quantity's powers of mass, length and
time, names two combinations, and asks for a quarter-scale model in the same air:

    $ cat examples/wing.txt
    # A quarter-scale wing, in a tunnel that runs on ordinary air.
    quantity lift       M L T^-2  = 24000 [N]
    quantity speed      L / T     = 70 [m/s]
    quantity chord      L         = 1.6 [m]
    quantity density    M L^-3
    quantity viscosity  M / (L T)
    quantity sound      L / T

    prefer speed chord density
    combination Re = density speed chord / viscosity
    combination Ma = speed / sound

    scale chord = 1/4
    same density viscosity sound

Run the program on that file. In these examples, `...` stands for lines that are left out.

    $ tmp/similitude examples/wing.txt
    Unitless combinations:
      Re = speed * chord * density / viscosity
      Ma = speed / sound
      Pi1 = lift / (speed^2 * chord^2 * density)

    Not similar: the required combinations can't all match.
      Re and Ma can't match together:
        Re / Ma = chord * density * sound / viscosity
        This has to scale by 1, but what is given scales it by 1/4 ~ 0.25.

    Dropping Re would allow:
    ...
    Dropping Ma would allow:
    ...

No speed can match both the Reynolds number and the Mach number here, so the report has a table of
settings for giving up each. Once you've chosen which to give up, name it with `--drop`:

    $ tmp/similitude examples/wing.txt --drop Re
    ...
    Similar apart from Re: with these settings, the rest match.
      Quantity   Setting  Scale (model/real)  Real   Model  Unit
      lift       solved   1/16 ~ 0.0625       24000  1500   N
      speed      solved   1                   70     70     m/s
      chord      given    1/4 ~ 0.25          1.6    0.4    m
      density    given    1
      viscosity  given    1
      sound      given    1
      Re is dropped, and scales by 1/4 ~ 0.25.

So you run the tunnel at 70 m/s, and the real wing has 16 times the lift that you measure.

The sections below have the details, and the last one says
[what's proved and what's tested](#whats-proved-and-whats-tested).

## The file

Lines may come in any order, and `#` starts a comment. Only `quantity` lines are needed. With no
`scale`, `same`, `model` or `limit` line, the report just lists the combinations.

| Line | Meaning |
|-|-|
| `quantity speed L / T = 70 [m/s]` | A quantity and its powers of `M`, `L` and `T`, or `1` for none. The real value and its unit are optional. |
| `prefer speed chord density` | Favorites to build the combinations around, best first. |
| `combination Ma = speed / sound` | A combination of your own, with whole exponents. The rest are found, and named `Pi1`, `Pi2` and so on. |
| `scale chord = 1/4` | The model's value over the real one. |
| `same density viscosity` | What the tunnel can't change, so its scale is 1. |
| `model speed = 90 [m/s]` | The model's own value, for a quantity that has a real one. |
| `limit speed <= 90 [m/s]` | A bound on the model's own value, by `<=` or `>=`, for a quantity that has a real one. |
| `limit scale(Re) >= 1/2` | A bound on the scale of a quantity, or of a combination that you named, dropped or not. |

In dimensions and combinations, a name or a factor in parentheses multiplies what comes before it,
as in `M (L T)^-1`. In dimensions, `M/L*T` is refused as `M/L T` is, since it could mean two things.
Write `M/(L*T)` or `M/L/T` for a viscosity, and `M*T/L` or `(M/L)*T` for the other meaning. In
combinations and numbers, `a/b*c` is `(a/b)*c`.

Numbers are exact and above zero: `0.25`, `1:4`, `1.8e-5`, `(1/20)^(1/2)`. A power may be a fraction,
as in `L^(-1/3)`, and needs those parentheses. The number `20^5/2` is refused, so write `20^(5/2)`
for the root, and `(20^5)/2` or `20^5 / 2` for the half. One space on either side of the `/` makes it
a division, so `20^1/ 2` and `20^1 /2` are both 10. A decimal power is exact too, so `L^-0.333` isn't
`L^(-1/3)`, and can give a combination an exponent of 1000.

A number or an exponent can't have a comma, so `0,25` and `1,200` are refused. A unit is only a label,
and is never converted.

If you give too little, some settings are `free`, and others are written in terms of them, as in
`4 / scale(speed)`.

## The command line

The program takes one file, or `-` for standard input. `--drop NAME` stops requiring a combination.
`--max NAME` and `--min NAME` put a quantity at an end of its range. Each option can be repeated.

The exit code is 1 for a conflict or a model that's out of reach, 2 for bad input, 3 if the output
was lost, and otherwise 0.

## Limits

Every limit has to hold, and a value exactly on its limit is within it. examples/wing_limits.txt is
the wing above, with only its viscosity given, and with three limits:

    $ cat examples/wing_limits.txt
    ...
    same viscosity
    limit speed <= 90 [m/s]
    limit scale(density) <= 4
    limit chord <= 0.8

Its table shows `limited` for the free settings, and ends with their ranges:

    $ tmp/similitude examples/wing_limits.txt
    ...
      Within the limits, each taken alone:
        6000 <= lift <= 15428.5 [N]
        35 <= speed <= 90 [m/s]
        0.311112 <= chord <= 0.8 [m]
        1.55556 <= scale(density) <= 4
        0.5 <= scale(sound) <= 1.28571

There's a line for each quantity or dropped combination that's free or depends on a free setting, if
it has a bound. You can have any value in one range, but it may narrow the others. The ends are
rounded inward, so you can type either back in. They're exact if no six-digit number is in the range.

If some settings match but none keep the limits, the report shows a set that can't hold, though it
could without any one member. The next file has `scale chord = 1/4` too, and the density's scale can
be at most 3:

    $ tmp/similitude examples/wing_out_of_reach.txt
    ...
    Out of reach: no settings match within the limits.
      These can't all hold:
        Re matches
        speed <= 90 [m/s], which would have to be 93.3334
        scale(density) <= 3, which would have to be 3.11112
    ...

Moving any one of those limits as far as it says would let the set hold, though another set may then
be in the way. What dropping each of its combinations would allow comes next. A conflict is reported
whatever the limits, and the advice on what else has to go leaves them aside.

No number is refused as too extreme: limits are compared exactly, however long or close they are.
But a number of 1,000 digits with an exponent as long can take seconds. At 5,000 digits, it can take
minutes. An end of a range, or a bound that a limit would have to be, is written in its exact form if
it's above 1e300 or below 1e-300.

## The end of a range

`--max NAME` puts a quantity at the top of its range, and `--min NAME` at the bottom. It may be free,
or depend on a free setting. This asks for the largest wing, in the thinnest air that will do:

    $ tmp/similitude examples/wing_limits.txt --max chord --min density
    ...
      Quantity   Setting  Scale (model/real)  Real   Model    Unit
      lift       solved   9/14 ~ 0.642857     24000  15428.6  N
      speed      solved   9/7 ~ 1.28571       70     90       m/s
      chord      max      1/2 ~ 0.5           1.6    0.8      m
      density    min      14/9 ~ 1.55556
      viscosity  given    1
      sound      solved   9/7 ~ 1.28571

Each table, a drop's too, is the one that you'd get by giving those exact scales on `scale` lines,
apart from its warning and notes, though a long product may be written in another form. What's still
free keeps its range, which may be narrower. Verdicts, conflicts, sets that can't hold, warnings and
the exit code stay as they are.

The Model column is rounded to the nearest, and not inward, so typing it back in can be out of reach.
Here `model chord = 0.311111` would be, so give the exact scale instead, as `scale chord = 7/36`:

    $ tmp/similitude examples/wing_limits.txt --min chord
    ...
      chord      min      7/36 ~ 0.194444      1.6    0.311111                m
    ...

One end may rule out another, so **type the one that matters most first**. Each gets the end of the
range that the earlier ones leave. One that's unbounded waits, in case a later one bounds it. So a
`min` may even be the most that your tunnel allows. A note says that a `max` or `min` setting gives
way, unless it's exactly at that end of its whole range, which is the one that it has without these
options.

An option does nothing to a table if its quantity is given, needs no free setting, or is unbounded
that way. That includes a quantity that the other options have settled. It gets a note too:

    $ tmp/similitude examples/wing_limits.txt --min density --min chord --min speed
    ...
      Note: --min speed has no effect here.
      Note: --min chord gives way to the other options.

The notes end the table, in the quantities' order. A name that isn't a quantity's, or that these
options give twice, is refused.

## What a drop rests on

What a drop allows depends on how the other combinations are written, and the program can't tell
which quantity you mean to neglect. Without its `prefer` line, the wing above keeps
`lift / (speed * chord * viscosity)` when Re is dropped, and its lift is 6000 N and not 1500 N. So
that table ends with:

    $ tmp/similitude examples/wing_no_favorites.txt --drop Re
    ...
      Warning: the program chose Pi1, and another choice could give other settings.
      Name the combinations that you mean to keep.

A combination counts as your choice if:
- you named it on a `combination` line, or
- just one of its quantities isn't a favorite, and no product of the favorites alone is unitless.

Any other is the program's choice. A table of settings gets the warning just when a combination that
it still requires is the program's choice, and a dropped one doesn't scale by exactly 1. One whose
scale depends on a free setting doesn't scale by exactly 1. This goes for the verdict's table, and
for each one under "Dropping ... would allow". The warning names every such required combination,
and doesn't change the exit code. With `--max` or `--min`, a table has just the warning that it has
without them, even if a dropped combination scales by 1 at those ends.

When anything is dropped, under "Dropping ..." or by `--drop`, a set that can't hold gets the warning
too, if it lists combinations that are the program's choice. So does a section that lists conflicts,
which is the verdict under `--drop`, or a "Dropping ... isn't enough". There the warning comes last,
and names just those combinations, once each, in the order of the list that the report begins with.

The warning can be missing if any combination in the list has two or more quantities that aren't
favorites, whether it's yours or the program's, and even if it's dropped. The program may then have
had to pick which of those quantities get combinations to themselves, and whichever it picks counts
as your choice. So a table, a conflict or a set that can't hold may rest on that pick with no warning.
With such a list, name the combinations that you mean to keep.

For example, examples/stokes.txt has `prefer speed length density` and
`combination Stokes = drag / (speed length viscosity)`. The program adds the Reynolds number, where
the drag coefficient would do as well. At 1/25 in the same water, with `scale drag = 1/100`, dropping
Stokes then scales speed by 25 with no warning, and the drag coefficient would scale it by 2.5:

    $ tmp/similitude examples/stokes.txt --drop Stokes
    ...
      speed      solved   25
    ...
      Stokes is dropped, and scales by 1/100 ~ 0.01.

The next two files have two speeds, current and wind, with `prefer length gravity` and no combination
of your own. The program lists the ratio of the speeds, and the Froude number of whichever comes first
in the file. In the same gravity, with current at 1/5 and wind at 1/2, dropping the ratio allows a
model of 6 m if current comes first, and 37.5 m if wind does. Neither has a warning:

    $ tmp/similitude examples/current_first.txt --drop Pi1
    ...
      length    solved   1/25 ~ 0.04         150   6      m
      gravity   given    1
      Pi1 is dropped, and scales by 2/5 ~ 0.4.
    $ tmp/similitude examples/wind_first.txt --drop Pi1
    ...
      length    solved   1/4 ~ 0.25          150   37.5   m
      gravity   given    1
      Pi1 is dropped, and scales by 5/2 ~ 2.5.

## What's proved and what's tested

The proofs cover what happens between reading your input and writing the report. They hold for numbers
of any size, in every run that finishes. The rules about tables, conflicts and limits also hold under
each "Dropping ...", and with `--max` and `--min`.

In these rules, "settings" are any that the program could hold: products of fractional powers of whole
numbers and of unknowns. What a scale is worth, and what "at most" means, are defined apart from the
program's arithmetic, in src/gauge.stet and src/quotient.stet.

### Proved

The compiler proves these rules for every input.
- No combination can be built from the others, and every unitless product can be built from their
  powers and roots. Yours are kept as they were read.
- Multiplying scales, dividing them and raising them to powers is exact. A scale counts as 1 just when
  it's exactly 1.
- A conflict is real: no settings match all of its combinations. The product that it shows has only
  given quantities in it, and its scale is what those come to, which isn't 1.
- Each combination counts as your choice or the program's as "What a drop rests on" says. The ones
  that are picked for a warning, on a table, on conflicts or on a set that can't hold, follow those
  rules too. For a table, they go by its settings before any is put at an end of its range.

### Checked on every run

The steps that find these answers aren't proved, but each answer has to pass a check that is. So a
mistake in those steps would crash the program, and couldn't break these rules.
- Every combination, yours too, has exactly zero of every dimension, even with fractional powers.
- A table keeps every scale that you gave. Each combination that you didn't drop scales by exactly 1
  in it, whatever you choose for the free settings.
- The verdict is a conflict just when no settings match all that is required.
- A table is offered only if some matching settings keep every limit, with all of the table's `max`
  and `min` scales at once.
- "Out of reach" is said only if some settings match, but none of those keep every limit. The set
  that's shown really can't hold.
- A verdict's exit code is 0 if some matching settings keep every limit, and otherwise 1.
- `--max` and `--min` can't change the verdict. With nothing dropped, nor can your favorites, or which
  combinations you name.

### Only tested

Tests try these rules on many inputs, but nothing proves them.
- The file and the command line are read as this page says. That includes the scale that a `model` or
  `limit` line comes to.
- The report shows what was worked out, and is the only place where a scale is rounded. That includes
  the model's values, how far off a dropped combination is, and each warning, with its names once each
  and in order.
- The right settings are left free, and a table's `solved` values keep the limits. The rule above
  says only that some matching settings do.
- The ranges and their rounding are right, so you can have each value in a range.
- A `max` or `min` setting is exactly at the end of its range. Those options are taken in order, and
  the notes say truly which of them give way or have no effect.
- `--max` and `--min` start from the settings that you'd get without them, so they never add or remove
  a warning.
- A conflict, or a set that can't hold, needs all of its members, and each limit in a set would have
  to be what the report says.
- Every single drop that would be enough is offered, and the advice on what else has to go is right.
- The program finishes without a crash, and exits with the code that it worked out.
- Names are distinct, and the reason that's given for refusing one of your combinations is true.
- The exponents are as small as they can be, if the quantities' powers are whole and from -4 to 4.
  With other powers the search may be cut short, and then a much smaller set may exist.

test/reference.py checks the printed reports of 1,200 random experiments with arithmetic of its own,
and half of them have limits. It draws every kind of line, real values and `--drop`, and checks the
rounded digits, the warnings and the ranges too. test/ends.py works out the ends for about 650 more,
and compares each table with the one that `scale` lines give, and its warning with the one that it has
without the options. test/large_limits.py runs twenty quantities with thirty limits, which take about
a second, or a few with `--max` or `--min` for every one. test/readme.py runs this page's examples.
