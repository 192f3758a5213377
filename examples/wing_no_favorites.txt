# The wing of wing.txt, without its `prefer` line.
quantity lift       M L T^-2  = 24000 [N]
quantity speed      L / T     = 70 [m/s]
quantity chord      L         = 1.6 [m]
quantity density    M L^-3
quantity viscosity  M / (L T)
quantity sound      L / T

combination Re = density speed chord / viscosity
combination Ma = speed / sound

scale chord = 1/4
same density viscosity sound
