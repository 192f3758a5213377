# A body towed through the same water at 1/25 scale. Stokes has two quantities that aren't favorites.
quantity drag       M L T^-2
quantity speed      L / T
quantity length     L
quantity density    M L^-3
quantity viscosity  M / (L T)

prefer speed length density
combination Stokes = drag / (speed length viscosity)

scale length = 1/25
scale drag = 1/100
same density viscosity
