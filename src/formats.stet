// Every format that an archive can be in. An archive is a series of frames, each of which holds a
// block. Frames and blocks have formats of their own, and one file may mix them.
//
//   Frame  Block           Age                 Sample in test/
//   CEL1   pairings_first  the earliest        cel1_pairings_first.cel
//   CEL2   pairings_first  next                cel2_pairings_first.cel
//   CEL2   soonest_first   what pack writes    cel2_soonest_first.cel
//
// All of them have to be read forever. `add` keeps an archive's earlier blocks as they are, and in
// a damaged archive it may put a soonest_first block in a CEL1 frame.

// A frame starts with the name of its format. archives.stet has the rest of its layout.
pub const cel1 = "CEL1"  // The frame doesn't say which archive it's from.
pub const cel2 = "CEL2"  // The archive's id comes next.

// How a block's events are named. Any change to the odds, or to what's asked, needs a new row at
// the end, since a block stores its row's position.
// - With `mixes_in_habits`, pairings and habits are asked about in the order that they close.
//   Without it, every pairing comes before any habit.
// - With `discounts_far_off`, an expectation that `Surprises.is_far_off` has a tiny, fixed chance.
pub table BlockFormat | mixes_in_habits: Bool | discounts_far_off: Bool {
  pairings_first      | false                 | false
  soonest_first       | true                  | true
}
