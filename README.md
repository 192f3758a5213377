# similitude

Finds the unitless combinations that govern an experiment, and solves for the settings that a scale
model needs to match the real thing. If they can't all match, it shows the conflict, and what
dropping each side would allow.

    stet build -o tmp/similitude
    tmp/similitude examples/wing.txt
    tmp/similitude examples/wing.txt --drop Re

examples/wing.txt is a quarter-scale wing in ordinary air:

    quantity lift       M L T^-2  = 24000 [N]
    quantity speed      L / T     = 70 [m/s]
    quantity chord      L         = 1.6 [m]
    quantity density    M L^-3
    quantity viscosity  M / (L T)
    quantity sound      L / T

    prefer speed chord density
    combination Re = density speed chord / viscosity
    combination Ma = speed / sound

    scale chord = 1/4
    same density viscosity sound

Its report begins:

    Unitless combinations:
      Re = speed * chord * density / viscosity
      Ma = speed / sound
      Pi1 = lift / (speed^2 * chord^2 * density)

    Not similar: the required combinations can't all match.
      Re and Ma can't match together:
        Re / Ma = chord * density * sound / viscosity
        This has to scale by 1, but what is given scales it by 1/4 ~ 0.25.

    Dropping Re would allow:
      Quantity   Setting  Scale (model/real)  Real   Model  Unit
      lift       solved   1/16 ~ 0.0625       24000  1500   N
      speed      solved   1                   70     70     m/s
      chord      given    1/4 ~ 0.25          1.6    0.4    m
      density    given    1
      viscosity  given    1
      sound      given    1
      Re is dropped, and scales by 1/4 ~ 0.25.

`--drop NAME` stops requiring a combination, and can be repeated. A file of `-` is standard input.
The exit code is 1 for a conflict, 2 for bad input, 3 if the output was lost, and otherwise 0.

## The file

Lines may come in any order, and `#` starts a comment. Only `quantity` lines are needed. With no
`scale`, `same` or `model` line, the report just lists the combinations.

| Line | Meaning |
|-|-|
| `quantity speed L / T = 70 [m/s]` | A quantity and its powers of `M`, `L` and `T`, or `1` for none. The real value and its unit are optional. |
| `prefer speed chord density` | Favorites to build the combinations around, best first. |
| `combination Ma = speed / sound` | A combination of your own, with whole exponents. The rest are found, and named `Pi1`, `Pi2` and so on. |
| `scale chord = 1/4` | The model's value over the real one. |
| `same density viscosity` | What the tunnel can't change, so its scale is 1. |
| `model speed = 90 [m/s]` | The model's own value, for a quantity that has a real one. |

Numbers are exact and above zero: `0.25`, `1:4`, `1.8e-5`, `(1/20)^(1/2)`. A power may be a fraction,
as in `L^(-1/3)`. A unit is only a label, and is never converted.

If you give too little, some settings are `free`, and others are written in terms of them, as in
`4 / scale(speed)`. What a drop allows depends on how the other combinations are written, so name
the ones that you mean to keep, or choose favorites.

## What's proved and what's tested

Proved, for powers and exponents of any size:
- Every combination that is found, or accepted from you, has exactly zero of every dimension.
- None of them can be built from the others.
- A similar model keeps every scale that you gave, and is held to every combination that you didn't
  drop.
- Each conflict is a product of required combinations in which only given quantities are left.

Checked on every run:
- A model is called similar only after each required combination has been multiplied out from its
  settings, and has come to exactly 1. It's proved that nothing skips this check, but the arithmetic
  of scale factors is only tested.
- There are as many combinations as the dimensions allow, so none is missing.

Only tested:
- Reading the file, which includes scaling fractional powers of M, L and T to whole ones.
- Writing the report, which is the only place where a scale factor is rounded.
- That a similar model is found whenever there is one, how far each conflict is from matching, and
  the advice on what to drop. test/reference.py checks the printed reports of 600 random experiments
  by its own means.
- That the exponents are small. The search improves two combinations at a time, so now and then a
  slightly smaller set exists.
