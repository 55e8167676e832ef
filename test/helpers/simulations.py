# Writes parts of simulations for the other scripts.


# Runs `bottom` 2^depth times, each with its own list of callers.
def doubling_calls(depth, bottom, f="f"):
    calls = "".join(f"fn {f}{i + 1}() {{ {f}{i}() {f}{i}() }}\n" for i in range(depth))
    return f"fn {f}0() {{ {bottom} }}\n{calls}{f}{depth}()"


# Declares g0, which runs `bottom`, and `depth` more functions that each call the one before.
def call_chain(depth, bottom):
    calls = "".join(f"fn g{i + 1}() {{ g{i}() }}\n" for i in range(depth))
    return f"fn g0() {{ {bottom} }}\n{calls}"


# Declares a function that runs `body` with `count` parameters around it, whose values have many digits.
def wide_function(count, body, name="wide", prefix="p"):
    parameters = ", ".join(f"{prefix}{i}" for i in range(count))
    arguments = ", ".join(["long"] * count)
    return f"""fn {name}_body({parameters}) {{ {body} }}
        fn {name}() {{ let long = -1.2345678901234567e-300 {name}_body({arguments}) }} """
