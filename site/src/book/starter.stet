// The book that a newcomer finds on the desk. Its last two pages can't be used, to show how the
// book complains.
import ../music/bars { written }
import ./manuscript { Manuscript, Page }

pub const starter = Manuscript {
  pages: [
    Page { name: "Candle", bar: written(:a_minor, "E.A.c."), is_opening: true },
    Page { name: "Moth", bar: written(:a_minor, "e..dcB"), is_opening: true },
    Page { name: "Key", bar: written(:a_minor, "A.Bce."), is_opening: true },
    Page { name: "Mirror", bar: written(:a_minor, "c...A.") },
    Page { name: "Comet", bar: written(:a_minor, "cea.e.") },
    Page { name: "Cobweb", bar: written(:d_minor, "d.f.ed") },
    Page { name: "Owl", bar: written(:d_minor, "f...d.") },
    Page { name: "Toad", bar: written(:d_minor, "A.dAF.") },
    Page { name: "Raven", bar: written(:e_seventh, "B.edB.") },
    Page { name: "Thorn", bar: written(:e_seventh, "E.G.B.") },
    Page { name: "Sigh", bar: written(:e_seventh, "B...G.") },
    Page { name: "Mist", bar: written(:f_major, "A.c.f.") },
    Page { name: "Fern", bar: written(:g_major, "d..cB.") },
    Page { name: "Lantern", bar: written(:c_major, "c.e.g.") },
    Page { name: "Moon", bar: written(:c_major, "e...c.") },
    Page { name: "Newt", bar: written(:b_diminished, "fedcB.") },
    Page { name: "Nettle", bar: written(:a_seventh, "gfe.c.") },
    Page { name: "Ghost", bar: written(:b_flat, "f.d.B.") },
    Page { name: "Ember", bar: written(:a_minor, "cBA..."), is_ending: true },
    Page { name: "Hush", bar: written(:a_minor, "A....."), is_ending: true },
    Page { name: "Banshee", bar: written(:b_seventh, "B.dfa.") },
    Page { name: "Mole", bar: written(:c_major, "C.E.G.") },
  ],
}
