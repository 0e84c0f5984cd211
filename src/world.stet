// What stays the same throughout an expedition: the ground, the lander and the sample sites.
import random { Rng }
import ./landscape { Landscape }
import ./route_search { RouteSearch }
import ./route { Route }
import ./sight
import ./sky { Body, Turn, turns_per_month }
import ./terrain { Cell, Terrain, cells }

const rock_site_count = 3

// The sidebar has room for this many.
pub const max_sites = 8

// Rock is taken from open ground at least this high, in meters.
const lowest_rock = 1200

pub type Material = ice | rock

pub data Site { material: Material, cell: Cell }

pub data World {
  seed: u32,
  ground: Terrain,
  // The lander stands on the summit, where the Sun never sets.
  lander: Cell,
  sites: List<Site>,
}

// What every world that's played has to satisfy, whether it was generated or loaded.
pub spec fn World.is_fair(self) -> Bool {
  @is_laid_out_well()
    and (every site in @sites {
      site.material != :ice
        or every turn: Turn { not Body.sun.is_in_view(@ground, site.cell, turn) }
    })
    and any routes: List<Route> { @is_covered_by(routes) }
}

// The lander is on the summit, and each site has a cell of its own.
pub fn World.is_laid_out_well(self) -> Bool {
  @ground.is_summit(@lander) and 1 <= @sites.size <= max_sites and every i in 0..@sites.size {
    every j in 0..i { @sites[i].cell != @sites[j].cell }
  }
}

pub fn World.is_covered_by(self, routes: [Route]) -> Bool {
  routes.size == @sites.size
    and every i in 0..routes.size { routes[i].fetches(@ground, @lander, @sites[i].cell) }
}

// This takes about 10 ms.
pub fn World.passes_inspection(self) -> Bool {
  claim if result { @is_fair() }

  @is_laid_out_well()
    and @sites.all(site => site.material != :ice or is_always_dark(@ground, site.cell))
    and @find_routes() is some(routes)
    and @is_covered_by(routes)
}

// Returns a route for each site, or none if one is out of reach.
pub fn World.find_routes(self) -> List<Route>? {
  var search = RouteSearch.new(@ground, @lander), routes = List<Route>()
  for site in @sites { routes.push(try search.route_to(site.cell)) }
  routes
}

pub fn generate(seed: u32) -> World {
  claim result.seed == seed and result.is_fair()

  // Loading repeats the inspection, and mustn't refuse a world that she was given.
  claim result.passes_inspection()

  // The Sun never reaches the ice.
  claim every site in result.sites {
    site.material != :ice or is_always_dark(result.ground, site.cell)
  }

  var rng = random.new(seed)
  loop {
    land = landscape.generate(edit rng)
    sites = choose_sites(land)
    drawn = World { seed, ground: land.ground, lander: land.summit, sites }
    if has_shaded_floors(land) and drawn.passes_inspection() { return drawn }
  }
}

// This asks a little more than the inspection does. It decides which drawing a seed gives, which
// players and first-release saves rely on, so its answers mustn't change.
fn has_shaded_floors(land: Landscape) -> Bool {
  land.crater_floors.all(floor => every turn in 0..turns_per_month {
    sight.is_plainly_hidden(land.ground, floor, Body.sun.direction(turn))
  })
}

// There's ice on the floor of each deep crater. Each rock site is as far as it can be from the
// other sites and the lander, without being on the edge.
fn choose_sites(land: Landscape) -> List<Site> {
  var sites = land.crater_floors.map(cell => Site { material: :ice, cell })
  candidates = cells.filter(cell => cell.is_inland(4) and land.ground.at(cell) >= lowest_rock)
  for _ in 0..rock_site_count {
    taken = sites.map(site => site.cell) + [land.summit]
    cell =
      candidates.max_by(cell => room_around(cell, taken)) else panic("the summit is a candidate")
    sites.push(Site { material: :rock, cell })
  }

  sites
}

fn room_around(cell: Cell, taken: [Cell]) -> F64 {
  taken.map(other => cell.distance(other)).min() else F64.infinity()
}

fn is_always_dark(ground: Terrain, cell: Cell) -> Bool {
  claim if result {
    every turn: Turn { not Body.sun.is_in_view(ground, cell, turn) }
  }

  for turn in 0..turns_per_month {
    if Body.sun.is_in_view(ground, cell, turn) { return false }
  }

  prove every turn: Turn {
    Body.sun.is_in_view(ground, cell, turn)
      == Body.sun.is_in_view(ground, cell, turn % turns_per_month)
  }

  true
}

test "a world has five ice sites and three of rock, all in different places" (seed: u32) {
  world = generate(seed)
  expect world.sites.count(site => site.material == :ice) == 5 and world.sites.size == 8
  expect Set.of(world.sites.map(site => site.cell) + [world.lander]).size == 9
}

test "the lander always has the Sun and Earth in view" (seed: u32, turn: Turn, body: Body) {
  world = generate(seed)
  expect body.is_in_view(world.ground, world.lander, turn)
}

test "a seed always gives the same world, and another seed a different one" {
  expect generate(7) == generate(7) and generate(7).ground != generate(8).ground
}
