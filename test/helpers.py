"""What the scripts in this folder share. It has no #! line, so it isn't run as one of them."""
import math
import pathlib
import subprocess

EXAMPLES = pathlib.Path(__file__).resolve().parent.parent / "examples"
THEORIES = ["pull", "shear", "distortion"]


def run_shell(command, options="", on_failure=None, **how):
    """Runs a shell command in which `check` is the built program's, with `options` after its own.

    Each `check` that fails runs the command `on_failure`. The other arguments go to subprocess.run.
    """
    check = f'"$PROGRAM" check "$@" {options}' + (f" || {on_failure}" if on_failure else "")
    return subprocess.run(["sh", "-c", f"check() {{ {check}; }}; {command}"], **how)


def theory_stresses(a, b, c):
    """Returns the stress by each of THEORIES, from three principal stresses."""
    distortion = math.hypot(a - b, b - c, c - a) / math.sqrt(2)
    return max(abs(a), abs(b), abs(c)), max(a, b, c) - min(a, b, c), distortion


def any_rotation(rng):
    w, x, y, z = (rng.gauss(0, 1) for _ in range(4))
    s = 2 / (w * w + x * x + y * y + z * z)
    return (
        (1 - s * (y * y + z * z), s * (x * y - z * w), s * (x * z + y * w)),
        (s * (x * y + z * w), 1 - s * (x * x + z * z), s * (y * z - x * w)),
        (s * (x * z - y * w), s * (y * z + x * w), 1 - s * (x * x + y * y)),
    )


def rotated(principal, rotation):
    """Returns sxx, syy, szz, sxy, syz and szx, for three principal stresses seen from turned axes."""
    a, b, c = principal
    u, v, w = rotation
    pairs = [(u, u), (v, v), (w, w), (u, v), (v, w), (w, u)]
    return [a * p[0] * q[0] + b * p[1] * q[1] + c * p[2] * q[2] for p, q in pairs]
