import ./bars { written }

fn chords_after(harmony: Harmony, from: Chord) -> Text {
  Chord.all.filter(to => harmony.allows(from, to)).map(to => to.symbol).join(" ")
}

test "a leap may be as wide as the rule, up or down, and no wider" {
  ends_on_c = written(:a_minor, "E.A.c.")
  starts_on_e = written(:a_minor, "..e.a.")
  starts_on_a = written(:a_minor, "A.C...")
  expect Rules { leap: 4 }.can_join(ends_on_c, starts_on_e)
  expect not Rules { leap: 3 }.can_join(ends_on_c, starts_on_e)
  expect Rules { leap: 3 }.can_join(ends_on_c, starts_on_a)
  expect not Rules { leap: 2 }.can_join(ends_on_c, starts_on_a)
}

test "a leap is measured between the notes as their chords bend them" {
  expect leap_between(written(:e_seventh, "G....."), written(:a_minor, "A.....")) == 1
  expect leap_between(written(:c_major, "G....."), written(:a_minor, "A.....")) == 2
  expect leap_between(written(:d_minor, "d....."), written(:b_flat, "B.....")) == -4
}

test "a smooth melody doesn't excuse a forbidden change of chord" {
  (from, to) = (written(:e_seventh, "d....."), written(:d_minor, "d....."))
  expect not Rules { harmony: :courtly }.can_join(from, to)
  expect Rules { harmony: :courtly }.can_join(to, from)
  expect Rules { harmony: :kindred }.can_join(from, to)
}

// Every proof about joins stands on these rows, so all of them are written out by hand.
test chords_after {
  :courtly, :a_minor      => "Am Dm E7 F G C B° A7 B7 B♭"
  :courtly, :d_minor      => "Am Dm E7 G B° B♭"
  :courtly, :e_seventh    => "Am E7 F"
  :courtly, :f_major      => "Dm E7 F G B° B♭"
  :courtly, :g_major      => "G C"
  :courtly, :c_major      => "Am Dm E7 F C A7"
  :courtly, :b_diminished => "E7 B°"
  :courtly, :a_seventh    => "Dm A7"
  :courtly, :b_seventh    => "E7 B7"
  :courtly, :b_flat       => "E7 B♭"
}

test chords_after {
  :kindred, :a_minor      => "Am Dm E7 F C A7 B7"
  :kindred, :d_minor      => "Am Dm E7 F G B° A7 B7 B♭"
  :kindred, :e_seventh    => "Am Dm E7 G C B° A7 B7 B♭"
  :kindred, :f_major      => "Am Dm F C B° A7 B7 B♭"
  :kindred, :g_major      => "Dm E7 G C B° A7 B7 B♭"
  :kindred, :c_major      => "Am E7 F G C A7"
  :kindred, :b_diminished => "Dm E7 F G B° B7 B♭"
  :kindred, :a_seventh    => "Am Dm E7 F G C A7 B7"
  :kindred, :b_seventh    => "Am Dm E7 F G B° A7 B7"
  :kindred, :b_flat       => "Dm E7 F G B° B♭"
}

test chords_after {
  :spiral, :a_minor      => "Am Dm"
  :spiral, :d_minor      => "Dm G"
  :spiral, :e_seventh    => "Am E7 A7"
  :spiral, :f_major      => "F B° B♭"
  :spiral, :g_major      => "G C"
  :spiral, :c_major      => "F C"
  :spiral, :b_diminished => "E7 B°"
  :spiral, :a_seventh    => "Dm A7"
  :spiral, :b_seventh    => "E7 B7"
  :spiral, :b_flat       => "B♭"
}

test "the wild rule lets any chord follow any other" {
  for from in Chord.all {
    expect chords_after(:wild, from) == "Am Dm E7 F G C B° A7 B7 B♭"
  }
}

test "the loosest rules join any two bars" (from: Bar, to: Bar) {
  expect Rules { leap: widest_leap, harmony: :wild }.can_join(from, to)
}
