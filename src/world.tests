import ./fixtures { lander, plain_with_pit }

// Each of these breaks just one of the conditions.
type Flaw =
  | sunlit_ice
  | briefly_sunlit_ice
  | higher_ground
  | shared_cell
  | no_sites
  | nine_sites
  | trap

test "a world with any one flaw fails inspection" {
  var place = plain_with_pit()
  expect place.passes_inspection()

  match each(Flaw.all) {
    :sunlit_ice => place.sites[1].material = :ice
    // The Sun shines down this trench once a month.
    :briefly_sunlit_ice => for y in 20..terrain.rows { place.ground.set(Cell { x: 31, y }, 500) }
    :higher_ground => place.ground.set(Cell { x: 0, y: 0 }, 1001)
    :shared_cell => place.sites[1].cell = place.sites[0].cell
    :no_sites => place.sites.clear()
    :nine_sites => for x in 0..7 {
      place.sites.push(Site { material: :rock, cell: Cell { x, y: 20 } })
    }
    :trap => {
      // She could reach the middle of this basin, but not drill there and climb out.
      floor = Cell { x: 15, y: 20 }
      place.ground = Terrain {
        heights: cells.map(cell => if cell.distance(floor) <= 14.0 { 0 } else { 2000 }),
      }

      place.sites = [Site { material: :rock, cell: lander }, Site { material: :rock, cell: floor }]
    }
  }

  expect not place.passes_inspection()
}

// Players share seeds, so a change to the generator or the inspection mustn't move their ground.
test "a seed gives the ground that it gave in the first release" {
  (seed, total_height, total_of_sites) = each(
    (0, 3_211_271, 8645),
    (1, 3_395_939, 10_339),
    (999_999, 3_154_353, 9490),
    (4_294_967_295, 3_205_091, 10_357),
  )
  place = generate(u32(seed))
  expect place.ground.heights.sum() == total_height
  expect place.sites.sum(site => site.cell.index()) == total_of_sites
}

// Many first drawings are rejected for sunlit ice, so a change to the light could move a few seeds.
test "so do the first 300" {
  set_time_limit(120s)
  expect List.filled_by(300, seed => generate(u32(seed)).ground.heights.sum()).sum() == 969_375_955
}
