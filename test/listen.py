#!/usr/bin/env -S python3 -B
"""Records the built page's real synthesizer, and writes down the notes that are in the samples."""
import cmath
import functools
import math
import operator
import signal
import unittest

from studio import RATE, link_to, open_tab

# Each page's chord and tune, and then its melody, bass and chord as they should sound. The celesta
# is an octave above what's written.
PAGES = [
    ("a_minor", "E.A.c.", "E5 . A5 . C6 .", "A2", "E3+A3+C4"),
    ("d_minor", "d.f.ed", "D6 . F6 . E6 D6", "D3", "F3+A3+D4"),
    ("e_seventh", ".G..Bg", ". G#5 . . B5 G#6", "E2", "E3+G#3+B3+D4"),
    ("f_major", "a..F..", "A6 . . F5 . .", "F2", "F3+A3+C4"),
    ("g_major", "D.G.g.", "D5 . G5 . G6 .", "G2", "G3+B3+D4"),
    ("c_major", "C.....", "C5 . . . . .", "C3", "E3+G3+C4"),
    ("b_diminished", "fedcBA", "F6 E6 D6 C6 B5 A5", "B2", "F3+B3+D4"),
    ("a_seventh", "C...c.", "C#5 . . . C#6 .", "A2", "E3+G3+A3+C#4"),
    ("b_seventh", "DF.df.", "D#5 F#5 . D#6 F#6 .", "B2", "F#3+A3+B3+D#4"),
    ("b_flat", "..B...", ". . Bb5 . . .", "Bb2", "F3+Bb3+D4"),
]
WALTZ = [at % len(PAGES) for at in range(16)]

# Each voice's own range of MIDI notes, and a level between its softest note and any overtone there.
BASS, CHORD, MELODY = (range(40, 52), 0.04), (range(52, 64), 0.005), (range(72, 94), 0.09)

# In seconds, at 90 beats a minute. The synthesizer schedules a bar a little ahead.
EIGHTH, BAR, LEAD = 1 / 3, 2, 0.16


def link():
    pages = []
    for chord, tune, *_ in PAGES:
        melody = [None if note == "." else "CDEFGABcdefga".index(note) for note in tune]
        bar = {"chord": chord, "melody": melody}
        pages.append({"name": chord, "bar": bar, "is_opening": True, "is_ending": True})
    rules = {"leap": 21, "harmony": "wild"}
    return link_to({"pages": pages, "rules": rules}, WALTZ)


def perform(tab, nervousness=0, tempo=90):
    tab.slide("Tempo", tempo)
    tab.slide("Nervousness", nervousness)
    tab.click("Perform")


def stall(tab, seconds):
    """Stops the audio clock while the page's own goes on, as when headphones are slow to wake."""
    tab.run("recorder.suspend()")
    tab.wait(seconds)
    tab.run("recorder.resume()")


@functools.cache
def tuning_fork(pitch):
    """A pure tone that lasts nearly an eighth, and fades in and out."""
    size = round(0.3 * RATE)
    turn = math.tau * 440 * 2 ** ((pitch - 69) / 12) / RATE
    swell = math.pi / size
    return [cmath.rect(swell * math.sin(swell * at), turn * at) for at in range(size)]


def level(sound, pitch, start):
    first = round(start * RATE)
    if first < 0:
        return 0
    fork = tuning_fork(pitch)
    return abs(sum(map(operator.mul, fork, sound[first : first + len(fork)])))


def name(pitch):
    return "C C# D D# E F F# G G# A Bb B".split()[pitch % 12] + str(pitch // 12 - 1)


def struck(sound, voice, start):
    """The notes of a voice that are clearly louder than an eighth earlier, or a dot if none is."""
    pitches, least = voice
    rises = {key: level(sound, key, start) - level(sound, key, start - EIGHTH) for key in pitches}
    return "+".join(name(key) for key in pitches if rises[key] > least) or "."


def heard(sound, start):
    """A bar's melody, bass and chords. The bass's overtones hide a chord on the first eighth."""
    return [
        " ".join(struck(sound, voice, start + at * EIGHTH) for at in range(first, 6))
        for voice, first in [(MELODY, 0), (BASS, 0), (CHORD, 1)]
    ]


def scored(page):
    _, _, melody, bass, chord = PAGES[page]
    return [melody, f"{bass} . . . . .", f". {chord} . {chord} ."]


def peak(sound, start, end):
    return max(map(abs, sound[round(start * RATE) : round(end * RATE)]))


class Synthesizer(unittest.TestCase):
    def test_every_note_of_a_waltz_sounds_at_its_pitch_and_on_its_beat(self):
        with open_tab(link(), seconds=33) as tab:
            perform(tab)
            tab.wait(33)
            sound = tab.recording()

        for at, page in enumerate(WALTZ[:15]):
            self.assertEqual(heard(sound, LEAD + at * BAR), scored(page), f"bar {at + 1}")

        # The last bar strikes its chord once, and holds it.
        last = LEAD + 15 * BAR
        self.assertEqual(heard(sound, last), ["C5 . . . . .", "C3 . . . . .", ". . . . ."])
        self.assertEqual(struck(sound, CHORD, last), "E3+G3+C4")

    def test_stop_silences_the_rest_of_the_bar_and_perform_is_heard_again(self):
        with open_tab(link(), seconds=6) as tab:
            perform(tab)
            tab.wait(0.5)
            tab.click("Stop")
            tab.wait(2.5)
            tab.click("Perform")
            sound = tab.recording()

        self.assertEqual(heard(sound, LEAD), ["E5 . . . . .", "A2 . . . . .", ". . . . ."])
        self.assertLess(peak(sound, 2.5, 3), 0.001)
        self.assertEqual(heard(sound, 3 + LEAD), scored(0))

    def test_perform_cuts_off_a_tried_bar_and_is_as_prompt_as_from_silence(self):
        with open_tab(link(), seconds=7) as tab:
            tab.slide("Tempo", 90)
            tab.click("Rewrite f_major")
            tab.wait(1)
            tab.click("Hear it")
            tab.click("Cancel")
            tab.wait(0.5)
            perform(tab)
            tab.wait(6)
            sound = tab.recording()

        self.assertEqual(struck(sound, MELODY, LEAD), "A6")
        for at, page in enumerate(WALTZ[:3]):
            self.assertEqual(heard(sound, 0.5 + LEAD + at * BAR), scored(page), f"bar {at + 1}")

    def test_only_the_latest_bar_is_heard_after_the_sound_was_suspended(self):
        with open_tab(link(), seconds=4) as tab:
            perform(tab)
            tab.wait(0.5)
            tab.run("recorder.suspend()")
            tab.wait(8)
            sound = tab.recording()

        self.assertEqual(heard(sound, 0.5 + LEAD), scored(4))

    def test_a_bar_keeps_its_last_note_after_a_short_stall(self):
        with open_tab(link(), seconds=5) as tab:
            perform(tab)
            tab.wait(2.1)
            stall(tab, 0.3)
            tab.wait(3)
            self.assertEqual(heard(tab.recording(), LEAD + BAR), scored(1))

    def test_bars_are_whole_and_waltzes_apart_whenever_the_sound_stalls(self):
        with open_tab(link(), seconds=37) as tab:
            perform(tab)

            # These come at the start, within a bar and across bar lines. Together they're longer
            # than the pause between waltzes.
            for after, seconds in [(0, 0.2), (2.5, 0.5), (2.4, 0.8), (2.1, 3), (19.5, 0.4)]:
                tab.wait(after + 0.001)
                stall(tab, seconds)
            tab.wait(9)
            sound = tab.recording()

        for at, page in enumerate(WALTZ[:15]):
            self.assertEqual(heard(sound, LEAD + at * BAR), scored(page), f"bar {at + 1}")
        self.assertEqual(heard(sound, LEAD + 16 * BAR)[0], ". . . . . .")
        self.assertEqual(heard(sound, LEAD + 17 * BAR), scored(0))

    def test_bars_are_whole_once_a_long_stall_is_over(self):
        for seconds in [7.7, 8.5, 9.3]:
            with open_tab(link(), seconds=5) as tab:
                perform(tab)
                tab.wait(0.5)
                stall(tab, seconds)
                tab.wait(3)
                sound = tab.recording()

            bars = [heard(sound, 0.5 + LEAD + at * BAR) for at in range(2)]
            self.assertEqual(bars, [scored(4), scored(5)], f"after {seconds} s")

    def test_perform_wakes_sound_that_was_suspended(self):
        with open_tab(link(), seconds=7) as tab:
            tab.slide("Nervousness", 0)
            tab.click("Shuffle now")
            tab.wait(2)
            tab.run("recorder.suspend()")
            perform(tab)
            tab.wait(3)
            sound = tab.recording()

        self.assertEqual(heard(sound, 2 + LEAD + BAR), scored(1))

    def test_the_fastest_and_most_nervous_waltz_does_not_clip(self):
        with open_tab(link(), seconds=15) as tab:
            perform(tab, nervousness=16, tempo=240)
            tab.wait(15)
            self.assertTrue(0.3 < peak(tab.recording(), 0, 15) < 1)

    def test_only_a_nervous_book_quivers(self):
        for nervousness, quivers in [(0, False), (16, True)]:
            with open_tab(link(), seconds=1) as tab:
                perform(tab, nervousness)
                sound = tab.recording()

            # A quiver spreads the first note, E5, a fifth of a semitone up.
            self.assertEqual(level(sound, 76.2, LEAD) > level(sound, 76, LEAD) / 2, quivers)

    def test_a_shuffle_rustles_only_if_pages_change(self):
        for nervousness, rustles in [(0, False), (5, True)]:
            with open_tab(link(), seconds=1) as tab:
                tab.slide("Nervousness", nervousness)
                tab.click("Shuffle now")
                self.assertEqual(peak(tab.recording(), 0, 1) > 0.02, rustles)

    def test_a_note_chimes_as_it_is_written(self):
        with open_tab(link(), seconds=1) as tab:
            tab.click("Rewrite e_seventh")
            tab.wait(1)
            tab.click("G♯4 on beat 1")
            self.assertEqual(struck(tab.recording(), MELODY, 0), "G#5")


if __name__ == "__main__":
    signal.alarm(300)  # In case the browser hangs.
    unittest.main()
