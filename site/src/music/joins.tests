import ./bars { written }

fn chords_after(harmony: Harmony, from: Chord) -> Text {
  Chord.all.filter(to => harmony.allows(from, to)).map(to => to.symbol).join(" ")
}

test "a leap may be as wide as the rule, up or down, and no wider" {
  ends_on_c = written(:a_minor, "E.A.c.")
  starts_on_e = written(:a_minor, "..e.a.")
  starts_on_a = written(:a_minor, "A.C...")
  expect Rules { leap: 4 }.can_join(ends_on_c, starts_on_e)
  expect not Rules { leap: 3 }.can_join(ends_on_c, starts_on_e)
  expect Rules { leap: 3 }.can_join(ends_on_c, starts_on_a)
  expect not Rules { leap: 2 }.can_join(ends_on_c, starts_on_a)
}

test "a leap is measured between the notes as their chords bend them" {
  expect leap_between(written(:e_seventh, "G....."), written(:a_minor, "A.....")) == 1
  expect leap_between(written(:c_major, "G....."), written(:a_minor, "A.....")) == 2
  expect leap_between(written(:d_minor, "d....."), written(:b_flat, "B.....")) == -4
}

test "a smooth melody doesn't excuse a forbidden change of chord" {
  (from, to) = (written(:e_seventh, "d....."), written(:d_minor, "d....."))
  expect not Rules { harmony: :courtly }.can_join(from, to)
  expect Rules { harmony: :courtly }.can_join(to, from)
  expect Rules { harmony: :kindred }.can_join(from, to)
}

expect chords_after(:courtly, :e_seventh) == "Am E7 F"
expect chords_after(:kindred, :a_minor) == "Am Dm E7 F C A7 B7"
expect chords_after(:spiral, :e_seventh) == "Am E7 A7"
expect chords_after(:spiral, :f_major) == "F B° B♭"
expect chords_after(:wild, :g_major) == "Am Dm E7 F G C B° A7 B7 B♭"

test "the loosest rules join any two bars" (from: Bar, to: Bar) {
  expect Rules { leap: widest_leap, harmony: :wild }.can_join(from, to)
}
