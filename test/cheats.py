#!/usr/bin/env python3
# Adds each cheat to a copy of site/src/game.stet, where nothing calls it, and expects `stet check`
# to refuse it.
import pathlib, shutil, subprocess, sys, tempfile

# EVENING stands for each name that the evening in play goes by there.
names = ["@tonight"]
cheats = [
    # It sets a habit, on the evening itself or by putting another in its place.
    "pub fn cheat() { EVENING.bond.habits.stand = 100 }",
    """pub fn cheat() {
  var bond = copy EVENING.bond
  bond.habits.stand = 100
  EVENING = evening.Evening.begin(bond, 1)
}""",
    # It swaps the offer that's showing, by itself or with an evening that was kept from earlier.
    """pub fn cheat(earlier: evening.Evening) {
  if earlier.phase is :offering(offer) { EVENING.phase = :offering(offer) }
}""",
    "pub fn cheat(earlier: evening.Evening) { EVENING = earlier }",
]

with tempfile.TemporaryDirectory() as folder:
    project = pathlib.Path(folder)
    shutil.copy("package.stet", project)
    shutil.copytree("saved", project / "saved")
    shutil.copytree("site", project / "site", ignore=shutil.ignore_patterns("dist", "*.tests"))
    game = project / "site/src/game.stet"
    honest = game.read_text()

    def check(added):
        game.write_text(f"{honest}\n{added}\n")
        return subprocess.run(["stet", "check"], cwd=project, capture_output=True, text=True)

    for name in names:
        reading = check(f"pub fn look() -> Int {{ {name}.bond.habits.stand }}")
        if reading.returncode != 0:
            sys.exit(f"Just reading {name} was refused:\n{reading.stdout}{reading.stderr}")
        for cheat in cheats:
            added = cheat.replace("EVENING", name)
            if check(added).returncode == 0:
                sys.exit(f"This got through:\n{added}")
