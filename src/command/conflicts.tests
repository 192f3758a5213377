// Conflicts, and what dropping a combination would allow.
import server/scenarios
import ../main { expect_run, printed, report_of }

const airflow = """
  quantity speed L/T
  quantity length L
  quantity viscosity L^2/T
  quantity sound L/T
  prefer speed length
  scale length = 1/4
  same viscosity sound

  """

const airflow_combinations = """
  Unitless combinations:
    Pi1 = speed / sound
    Pi2 = speed * length / viscosity
  """

test "a conflict is shown, with what dropping each side would allow" with scenarios {
  expect_run(
    "in",
    airflow,
    printed(
      """
        {airflow_combinations}

        Not similar: the required combinations can't all match.
          Pi1 and Pi2 can't match together:
            Pi1 / Pi2 = viscosity / (length * sound)
            This has to scale by 1, but what is given scales it by 4.

        Dropping Pi1 would allow:
          Quantity   Setting  Scale (model/real)
          speed      solved   4
          length     given    1/4 ~ 0.25
          viscosity  given    1
          sound      given    1
          Pi1 is dropped, and scales by 4.

        Dropping Pi2 would allow:
          Quantity   Setting  Scale (model/real)
          speed      solved   1
          length     given    1/4 ~ 0.25
          viscosity  given    1
          sound      given    1
          Pi2 is dropped, and scales by 1/4 ~ 0.25.
        """,
      exit_code: 1,
    ),
  )
}

test "a near miss says how near it is" with scenarios {
  ship = """
    quantity speed L/T
    quantity length L
    quantity gravity L/T^2
    scale length = 1/20
    scale speed = 0.223607
    same gravity
    """
  report = report_of("-", ship)
  expect report.contains("what is given scales it by 50000090449/50000000000 ~ 1 + 1.80898e-06.")
}

test "a near miss is shown in the conflict, and again once it's dropped" with scenarios {
  input = """
    quantity span L
    quantity chord L
    combination AR = span / chord
    scale span = 0.3333333
    scale chord = 1/3
    """
  expected = """
    Unitless combinations:
      AR = span / chord

    Not similar: the required combinations can't all match.
      AR can't match:
        AR = span / chord
        This has to scale by 1, but what is given scales it by 9999999/10000000 ~ 1 - 1e-07.

    Dropping AR would allow:
      Quantity  Setting  Scale (model/real)
      span      given    3333333/10000000 ~ 0.333333
      chord     given    1/3 ~ 0.333333
      AR is dropped, and scales by 9999999/10000000 ~ 1 - 1e-07.
    """
  expect_run("-", input, printed(expected, exit_code: 1))
}

test "if one drop isn't enough, the report says what else has to go" with scenarios {
  expect_run(
    "in",
    airflow + "quantity gravity L/T^2\nsame gravity",
    printed(
      """
        {airflow_combinations}
          Pi3 = speed^2 / (length * gravity)

        Not similar: the required combinations can't all match.
          Pi1 and Pi2 can't match together:
            Pi1 / Pi2 = viscosity / (length * sound)
            This has to scale by 1, but what is given scales it by 4.
          Pi1 and Pi3 can't match together:
            Pi1^2 / Pi3 = length * gravity / sound^2
            This has to scale by 1, but what is given scales it by 1/4 ~ 0.25.

        Dropping Pi1 isn't enough:
          Pi2 and Pi3 can't match together.
          It would be if Pi3 went too.

        Dropping Pi2 isn't enough:
          Pi1 and Pi3 can't match together.
          It would be if Pi3 went too.

        Dropping Pi3 isn't enough:
          Pi1 and Pi2 can't match together.
          It would be if Pi2 went too.
        """,
      exit_code: 1,
    ),
  )
}

test "a dropped combination isn't required, and its distortion is shown" with scenarios {
  expect_run("in --drop Pi2", airflow, printed("""
    {airflow_combinations}

    Similar apart from Pi2: with these settings, the rest match.
      Quantity   Setting  Scale (model/real)
      speed      solved   1
      length     given    1/4 ~ 0.25
      viscosity  given    1
      sound      given    1
      Pi2 is dropped, and scales by 1/4 ~ 0.25.
    """))
}
