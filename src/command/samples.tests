// Experiments that the tests in this folder share.

pub const sphere = """
  quantity drag M L T^-2
  quantity speed L/T
  quantity length L
  quantity density M L^-3
  quantity viscosity M / (L T)
  prefer speed length density

  """

pub const sphere_combinations = """
  Unitless combinations:
    Pi1 = speed * length * density / viscosity
    Pi2 = drag / (speed^2 * length^2 * density)
  """

// A test of a wing begins with these, and then says for itself what's preferred and what's given.
pub const wing = """
  quantity lift M L T^-2 = 24000 [N]
  quantity speed L / T = 70 [m/s]
  quantity chord L = 1.6 [m]
  quantity density M L^-3
  quantity viscosity M / (L T)
  combination Re = density speed chord / viscosity
  """

pub const mach = """
  quantity sound L / T
  combination Ma = speed / sound
  """

pub const tunnel_limits = """
  limit speed <= 90 [m/s]
  limit scale(density) <= 4
  limit chord <= 0.8 [m]
  """
