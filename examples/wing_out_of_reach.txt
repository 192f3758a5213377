# A quarter-scale wing, in a tunnel that can't compress its air quite enough.
quantity lift       M L T^-2  = 24000 [N]
quantity speed      L / T     = 70 [m/s]
quantity chord      L         = 1.6 [m]
quantity density    M L^-3
quantity viscosity  M / (L T)
quantity sound      L / T

prefer speed chord density
combination Re = density speed chord / viscosity
combination Ma = speed / sound

scale chord = 1/4
same viscosity
limit speed <= 90 [m/s]
limit scale(density) <= 3
limit chord <= 0.8
