#!/usr/bin/env python3
# Adds each cheat to a copy of site/src/game.stet, where nothing calls it, and expects `stet check`
# to refuse it.
import pathlib, shutil, subprocess, sys, tempfile

# EVENING stands for each name that the evening in play goes by there.
names = ["@tonight", "play.tonight"]
cheats = [
    # It sets a habit, on the evening itself or by putting another in its place.
    "pub fn cheat() { EVENING.bond.habits.stand = 100 }",
    """pub fn cheat() {
  var bond = copy EVENING.bond
  bond.habits.stand = 100
  EVENING = evening.Evening.begin(bond, 1)
}""",
    # It passes a trial that was never tried.
    "pub fn cheat() { EVENING.bond.best_times.lead = 1 }",
    # It plaits a tail that was never groomed.
    "pub fn cheat() { EVENING.is_plaited = true }",
    # It swaps the offer that's showing, by itself or with an evening that was kept from earlier.
    """pub fn cheat(earlier: evening.Evening) {
  if earlier.phase is :offering(offer) { EVENING.phase = :offering(offer) }
}""",
    "pub fn cheat(earlier: evening.Evening) { EVENING = earlier }",
]

with tempfile.TemporaryDirectory() as folder:
    project = pathlib.Path(folder)
    shutil.copy("package.stet", project)
    shutil.copytree("saved", project / "saved")
    shutil.copytree("site", project / "site", ignore=shutil.ignore_patterns("dist", "*.tests"))
    game = project / "site/src/game.stet"
    honest = game.read_text()

    def check(added):
        game.write_text(f"import storage\nimport ./rules/evening\n{honest}\n{added}\n")
        return subprocess.run(["stet", "check"], cwd=project, capture_output=True, text=True)

    # The error has to be the right one, or a cheat that no longer compiled would count as caught.
    def expect_refusal(added, *codes):
        result = check(added)
        said = result.stdout + result.stderr
        if result.returncode == 0 or not any(f"error: {code}:" in said for code in codes):
            sys.exit(f"This wasn't refused as it should be:\n{added}\n{said}")

    for name in names:
        reading = check(f"pub fn look() -> Int {{ {name}.bond.habits.stand }}")
        if reading.returncode != 0:
            sys.exit(f"Just reading {name} was refused:\n{reading.stdout}{reading.stderr}")
        for cheat in cheats:
            expect_refusal(cheat.replace("EVENING", name), "immutable", "view")

    # It forges a save, which the game would load as another tab's.
    forged = '`{"habits":{"stand":100}}`'
    expect_refusal(f'pub fn cheat() {{ _ = Storage.set(:local, "kelpie", {forged}) }}', "over-limits")
    expect_refusal('live forged = storage.slot("kelpie", 0)', "over-limits")
