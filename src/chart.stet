// The geography, which is the same in every game.

// A village's place, from west to east. x and y are percentages of the map's width and height.
pub table Site | title: Str | island: Int | x: Int | y: Int {
  alder        | "Alder"    | 0           | 10     | 26
  brine        | "Brine"    | 0           | 24     | 19
  cairn        | "Cairn"    | 1           | 11     | 81
  dune         | "Dune"     | 1           | 26     | 74
  eddy         | "Eddy"     | 2           | 47     | 26
  fern         | "Fern"     | 3           | 51     | 81
  gull         | "Gull"     | 3           | 66     | 74
  haven        | "Haven"    | 4           | 73     | 19
  inlet        | "Inlet"    | 4           | 88     | 26
  jetty        | "Jetty"    | 5           | 89     | 81
}

pub const site_count = 10

// A crossing between neighboring islands, where a ferry can run.
pub table Lane | west: Site | east: Site {
  alder_cairn  | :alder     | :cairn
  brine_dune   | :brine     | :dune
  brine_eddy   | :brine     | :eddy
  dune_eddy    | :dune      | :eddy
  dune_fern    | :dune      | :fern
  eddy_fern    | :eddy      | :fern
  eddy_haven   | :eddy      | :haven
  gull_haven   | :gull      | :haven
  gull_jetty   | :gull      | :jetty
  inlet_jetty  | :inlet     | :jetty
}

pub const lane_count = 10

pub fn Lane.joins(self, a: Site, b: Site) -> Bool {
  (@west == a and @east == b) or (@west == b and @east == a)
}

// Returns the other end of a lane that calls at `site`.
pub fn Lane.across_from(self, site: Site) -> Site {
  if @west == site { @east } else { @west }
}

pub fn Site.lanes(self) -> List<Lane> {
  Lane.all.filter(lane => lane.west == self or lane.east == self)
}

// The villages of one island can always walk to each other.
pub fn Site.has_path_to(self, other: Site) -> Bool { self != other and @island == other.island }

expect Site.all.size == site_count and Lane.all.size == lane_count
expect Lane.all.all(lane => lane.west.island != lane.east.island)
expect Site.all.all(site => not site.lanes().is_empty())
expect Site.dune.lanes().map(lane => lane.across_from(:dune)) == [:brine, :eddy, :fern]
