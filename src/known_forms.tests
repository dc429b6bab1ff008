// Small forms that the tests of several subjects share.
import ./samples { Files }

// One of the first two boxes is wrong, and so is one of the last two.
pub const two_mistakes = Files {
  rules: "p: a = b\nq: c = d\n",
  entries: "a = 1\nb = 2\nc = 3\nd = 4\n",
}

// Both boxes have to rise, and they can share the rise in many ways.
pub const low_tips = Files {
  rules: "income: total = wages + tips\nw2: wages >= 50000\ntip_log: tips >= 1000\n",
  entries: "wages = 49000\ntips = 900\ntotal = 53500 verified\n",
}

// Changing `b` and `c` is enough, but the old checker blames `a` first.
pub const needless_blame = Files {
  rules: "p: a + b >= 1\nq: a + c >= 1\nr: b >= 1\ns: c >= 1\n",
  entries: "a = 0\nb = 0\nc = 0\n",
}
