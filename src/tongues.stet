// How well the villages understand each other, and how many tongues that makes.
import graph { UnionFind }
import ./chart { Site, site_count }
import ./vocabulary { word_count }
import ./world { World }

pub type Percent = Int where 0 <= it <= 100

// Villages that understand this much of each other speak dialects of one tongue.
pub const same_tongue = 60

// A listener knows a word by its first few sounds.
const sounds_heard = 12

// The fewest sounds to add, drop or replace to turn one word into the other.
fn distance(a: [Char], b: [Char]) -> Int {
  require b.size <= sounds_heard

  var costs = [0; sounds_heard + 1]
  for at in 0..=b.size { costs[at] = at }
  for sound in a {
    var diagonal = costs[0]
    costs[0] += 1
    for at, other in b {
      replaced = diagonal + if sound == other { 0 } else { 1 }
      diagonal = costs[at + 1]
      costs[at + 1] = min(replaced, min(costs[at], diagonal) + 1)
    }
  }

  costs[b.size]
}

// A word isn't recognized at all once two thirds of it differ.
fn likeness(a: [Char], b: [Char]) -> Percent {
  if a == b { return 100 }
  (first, second) = (a.first_items(sounds_heard), b.first_items(sounds_heard))
  max(100 - 150 * distance(first, second) / max(first.size, second.size), 0)
}

fn understanding(world: World, a: Site, b: Site) -> Percent {
  var total = 0
  for meaning, word in world.words(a) {
    total += likeness(word.spelling, world.word(b, meaning).spelling)
  }

  total / word_count
}

// The understanding between every two villages, at one time.
pub type Survey { percents: [[Percent; site_count]; site_count] }

pub fn Survey.new(world: World) -> Survey {
  var survey = Survey { percents: [[100; site_count]; site_count] }
  for (a, b) in pairs() {
    percent = understanding(world, a, b)
    survey.percents[Int(a)][Int(b)] = percent
    survey.percents[Int(b)][Int(a)] = percent
  }

  survey
}

fn pairs() -> List<(Site, Site)> {
  Site.all.flat_map(a => Site.all[Int(a) + 1..].map(b => (a, b)))
}

pub fn Survey.between(self, a: Site, b: Site) -> Percent { @percents[Int(a)][Int(b)] }

pub fn Survey.average(self) -> Percent { pairs().sum(((a, b)) => @between(a, b)) / pairs().size }

// Groups the villages by tongue, from west to east. A chain of dialects is one tongue, even if its
// ends can't understand each other.
pub fn Survey.tongues(self) -> List<List<Site>> {
  var groups = UnionFind.new()
  for (a, b) in pairs() {
    if @between(a, b) >= same_tongue { _ = groups.union(Int(a), Int(b)) }
  }

  labels = groups.labels(site_count)
  Site.all.group_by(site => labels[Int(site)]).values()
}

// Returns the position of a village's tongue in `tongues`.
pub fn Survey.tongue_of(self, site: Site) -> Size {
  @tongues().find_where(speakers => speakers.has(site)) else panic("every village has a tongue")
}
