// Times each link of a chain, so that a gridlock is only declared once it has lasted. A chain has
// stayed closed for as long as its youngest link has held, so each chain is timed separately.
import ./traffic { Link }

// A chain has to stay closed for this long, so that one which soon undoes itself is never shown.
const ticks_to_declare = 5

// Has each link that held at the last look, and the ticks since it began.
pub type Watch { pub readonly ages: Map<Link, Size> = Map() }

pub fn Watch.new() -> Watch { Watch {} }

// Takes in the links that hold now, `ticks` after the last look. Any other is forgotten.
pub fn Watch.look(edit self, links: [Link], ticks: Size) {
  claim every link: Link { @ages.has(link) == links.has(link) }
  claim @has_aged(old self, ticks)

  var ages = Map<Link, Size>()
  for link in links {
    ages[link] = if @ages.get(link) is some(age) { age + ticks } else { 0 }
  }

  @ages = ages
}

// Each link is older by these ticks than it was before, unless it's new.
pub spec fn Watch.has_aged(self, before: Watch, ticks: Int) -> Bool {
  every link, age in @ages {
    if before.ages.get(link) is some(was) { age == was + ticks } else { age == 0 }
  }
}

pub spec fn Watch.has_held(self, link: Link, ticks: Int) -> Bool {
  @ages.get(link) is some(age) and age >= ticks
}

// Returns the links that have held for long enough to be part of a gridlock that's declared.
pub fn Watch.lasting(self) -> Set<Link> {
  claim every link: Link { result.has(link) == @has_held(link, 5) }

  var lasting = Set<Link>()
  for link, age in @ages {
    if age >= ticks_to_declare { lasting.add(link) }
  }

  lasting
}

test "a link lasts after five ticks, and starts afresh if it's broken even between two ticks" {
  (steady, broken) = (Link { blocked: 1, blocker: 2 }, Link { blocked: 2, blocker: 1 })
  var watch = Watch()
  for _ in 0..5 { watch.look([steady, broken], ticks: 1) }
  watch.look([steady], ticks: 0)
  expect watch.lasting().is_empty()

  for _ in 0..5 {
    watch.look([steady, broken], ticks: 1)
    expect watch.lasting() == Set.of([steady])
  }

  watch.look([steady, broken], ticks: 1)
  expect watch.lasting() == Set.of([steady, broken])
}
