// Games in sea 1 that several tests share. playing.tests says how a script is written.

// Both are free on tide 6, with 6 food.
pub const two_hauls = "P Worm bed, J Worm bed"

// Both rest for this many tides.
pub fn rests(tides: Size) -> Text { List.filled(tides, Text("P Rest, J Rest")).join(", ") }

// The scripts below are named for where they get to with the crab.
pub const shoo_ordered = "{two_hauls}, P Molt, P Rest, J Rest, P Shoo"
pub const tide_20 = "{two_hauls}, P Keyhole, J Rest, P Worm bed, J Rest, P Worm bed, J Rest"
pub const tide_22 = "{tide_20}, P Molt, P Rest, J Rest, P Rest, J Rest"
pub const year_2 = "{tide_20}, P Snow drift, J Rest"
pub const settled_in_year_2 = "{two_hauls}, P Keyhole, J Molt, J Whale bone, P Whale bone, J Molt, J Whale bone, P Molt, P Whale bone, J Molt, J Whale bone, P Molt, P Whale bone, J Molt, J Whale bone, P Molt, P Rest, P Rest, P Molt, P Rest, J Rest"
pub const year_4 = "P Snow drift, J Moss garden, P Molt, P Sea lantern, J Worm bed, P Worm bed, J Cat Flap, J Kelp fall, P Shoo, P Molt, P Sunken log, J Buttonhole, J Mousehole, P Worm bed, J Pinhole, J Molt, J Snow drift, P Shoo, P Molt, P Tend, J Porthole, P Whale bone, J Sunken log, P Sunken log, J Keyhole, J Back Door, J Molt, J Sunken log, P Shoo, P Shell cradle, J Tend, J Molt, J Kelp fall"
pub const from_year_4 = "P Whale bone, J Tend, J Tend, P Whale bone, J Whale bone, P Tend, J Tend, P Kelp fall, J Whale bone, J Tend, P Rest, P Molt, P Rest, J Rest, J Molt, J Rest"

// Juno is an adult, and Pip has eaten for a last molt, with the crab in the Keyhole.
pub const one_molt_left = settled_in_year_2.strip_suffix(", P Rest, J Rest") else ""

// Juno is an adult with nothing to do, late in year 2, and Pip is off to the sunken log. The crab's
// next door is the Porthole, which is clear.
const almost_grown = "{two_hauls}, P Porthole, J Molt, J Whale bone, P Whale bone, J Molt, J Whale bone, P Molt, P Whale bone, J Molt, J Whale bone, P Molt, P Whale bone, J Molt, J Whale bone, P Molt, P Rest, P Rest"
pub const on_last_errand = "{almost_grown}, P Molt, P Sunken log, J Shoo"
pub const on_other_errand = "{almost_grown}, P Sunken log, J Shoo"
