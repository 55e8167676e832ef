#!/usr/bin/env python3
# The proofs and the model take each operation's meaning from Stet's library. This compares them
# with C's, on the operands where bad values are born.
import ctypes
import ctypes.util
import itertools
import math
import operator

from helpers.launcher import run

libm = ctypes.CDLL(ctypes.util.find_library("m"))


def in_c(name):
    function = getattr(libm, name)
    function.restype = ctypes.c_double
    return lambda *operands: function(*map(ctypes.c_double, operands))


def divide(a, b):
    return a / b if b != 0 else a * math.copysign(math.inf, b)


SIZES = [0.0, 5e-324, 1e-300, 0.1, 0.5, 1.0, 2.0, 3.0, 709.0, 710.0, 746.0, 1e22, 1.7976931348623157e308, math.inf]
NUMBERS = SIZES + [-size for size in SIZES] + [math.nan]

# IEEE 754 fixes these results to the last bit.
EXACT = {
    "{} + {}": operator.add,
    "{} - {}": operator.sub,
    "{} * {}": operator.mul,
    "{} / {}": divide,
    "{} % {}": in_c("fmod"),
    "abs({})": in_c("fabs"),
    "floor({})": in_c("floor"),
    "sqrt({})": in_c("sqrt"),
}

# Libraries round these differently, and C lets fmin and fmax return either of two zeros.
CLOSE = {f"{name}({{}})": in_c(name) for name in ("exp", "log", "log10", "sin", "cos", "tanh")}
CLOSE |= {"pow({}, {})": in_c("pow"), "min({}, {})": in_c("fmin"), "max({}, {})": in_c("fmax")}

for form, reference in (EXACT | CLOSE).items():
    cases = list(itertools.product(NUMBERS, repeat=form.count("{}")))
    _, outputs, _ = run("".join(f"output {form.format(*operands)}\n" for operands in cases))
    for operands, line in zip(cases, outputs.splitlines(), strict=True):
        found, expected = float(line.split(" = ")[1]), reference(*operands)
        if form in CLOSE and math.isfinite(expected):
            assert abs(found - expected) <= 2 * math.ulp(expected), (line, expected)
        else:
            assert found.hex() == expected.hex(), (line, expected)
