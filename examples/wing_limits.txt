# A wing of any size that fits, in a tunnel that can compress its air.
quantity lift       M L T^-2  = 24000 [N]
quantity speed      L / T     = 70 [m/s]
quantity chord      L         = 1.6 [m]
quantity density    M L^-3
quantity viscosity  M / (L T)
quantity sound      L / T

prefer speed chord density
combination Re = density speed chord / viscosity
combination Ma = speed / sound

same viscosity
limit speed <= 90 [m/s]
limit scale(density) <= 4
limit chord <= 0.8
