// Each use that's made of a seed's noise.
import ./cat { Seed, seed_count }

// A link only holds the seed, so changing a number here would repaint every bookmarked cat. Give a
// new use the next number that's free.
pub table Stream  | number: Int {
  white_patches   | 0
  white_edges     | 1
  coarse_flecks   | 2
  fine_flecks     | 3
  orange_patches  | 4
  face_split      | 5
  broad_wobble    | 6
  fine_wobble     | 7
  stripe_boldness | 8
  spot_x          | 9
  spot_y          | 10
  spot_radius     | 11
  island_bend_x   | 12
  island_bend_y   | 13
  island_centers  | 14
}

// What to seed the noise with.
pub fn Stream.of(self, seed: Seed) -> Int { @number * seed_count + seed }

// Each use of a seed gets noise of its own, which no other use or seed shares.
pub proof fn no_stream_is_shared(one: Stream, one_seed: Seed, other: Stream, other_seed: Seed) {
  claim if one.of(one_seed) == other.of(other_seed) { one == other and one_seed == other_seed }
}
