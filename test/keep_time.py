#!/usr/bin/env -S python3 -B
"""Times edits and shuffles of a full book, in the built page, while it performs."""
import random
import signal
import unittest

from studio import link_to, open_tab

# In seconds. The synthesizer schedules a bar this far ahead, so a longer stall would be heard.
LEAD = 0.15

CHORDS = "a_minor d_minor e_seventh f_major g_major c_major b_diminished a_seventh b_seventh b_flat"

# Nearly every join is lawful under the first, and few under the third. The second is the slowest,
# since pages have many followers and few have the same ones.
RULES = [("wild", 20), ("kindred", 11), ("courtly", 4)]

# A reprise's length and start. The first leaves the most bars to choose.
REPRISES = [(1, 15), (4, 8)]


def link(harmony, leap, reprise):
    rng = random.Random(1)
    pages = []
    for index in range(64):
        melody = [rng.randrange(13) for _ in range(6)]
        bar = {"chord": rng.choice(CHORDS.split()), "melody": melody}
        pages.append({"name": f"P{index}", "bar": bar, "is_opening": True, "is_ending": True})
    rules = {"leap": leap, "harmony": harmony, "may_repeat": True}
    form = {"reprise": {"length": reprise[0], "start": reprise[1]}} if reprise else {}
    return link_to({"pages": pages, "rules": rules, "form": form}, [None] * 16)


def seconds_of(tab, step):
    """The processor's time in scripts. Painting is left out, since there's no GPU here to do it."""

    def so_far():
        metrics = tab.call("Performance.getMetrics")["metrics"]
        names = ["ScriptDuration", "DevToolsCommandDuration"]
        return sum(metric["value"] for metric in metrics if metric["name"] in names)

    before = so_far()
    step()
    tab.wait(0.001)
    return so_far() - before


def steps(tab, leap):
    def press(selector, index=0):
        return lambda: tab.run(f"document.querySelectorAll('{selector}')[{index}].click()")

    # With a bookmark in place, an edit has two counts to make.
    return {
        "bookmark": press("#waltz .place", 13),
        "leap": lambda: tab.slide("Widest leap", leap + 1),
        "shuffle": lambda: tab.click("Shuffle now"),
        "chord menu": lambda: tab.click("Chord for bar 7"),
        "chord": press("[role=option]:not(:has(i))", 1),
        "page menu": lambda: tab.click("Choose the page for bar 14"),
        "page": press("[role=menuitem]"),
        "classic": lambda: tab.click("Classic"),
        "undo": lambda: tab.click("Undo"),
    }


def times_for(harmony, leap, reprise):
    with open_tab(link(harmony, leap, reprise), seconds=1) as tab:
        tab.call("Performance.enable", timeDomain="threadTicks")
        tab.click("Perform")
        tab.wait(0.3)
        times = {name: seconds_of(tab, step) for name, step in steps(tab, leap).items()}

        # An edit has to judge each remembered waltz. These come last, as shuffling warms the code.
        for _ in range(20):
            tab.click("Shuffle now")
        for label in ["Previous waltz", "Shuffle now", "Classic"]:
            times[f"{label}, with a full memory"] = seconds_of(tab, lambda: tab.click(label))

        # The editor stops a performance, but Undo can rewrite a remembered page during one.
        for label in ["Rewrite P63", "Opening", "Keep this page", "Perform"]:
            tab.click(label)
            tab.wait(0.1)
        times["Undo of a rewrite, with a full memory"] = seconds_of(tab, lambda: tab.click("Undo"))
        return times


class KeepingTime(unittest.TestCase):
    def test_no_step_outlasts_the_sound_that_is_scheduled(self):
        for harmony, leap in RULES:
            for reprise in REPRISES:
                with self.subTest(harmony=harmony, leap=leap, reprise=reprise):
                    times = times_for(harmony, leap, reprise)

                    # A busy machine slows a step now and then, but slow code does every time.
                    for _ in range(2):
                        if max(times.values()) >= LEAD:
                            again = times_for(harmony, leap, reprise)
                            times = {name: min(times[name], again[name]) for name in times}
                    self.assertLess(max(times.values()), LEAD, times)


if __name__ == "__main__":
    signal.alarm(300)  # In case the browser hangs.
    unittest.main()
