// The gridlock that the player is shown: which chain it is, how it's numbered, and when a digit may
// pick from it. It only reads the traffic, so it can't change how anyone drives.
import ./traffic { Link, Traffic }
import ./watch { Watch }

// Digits are dropped for this long after a gridlock has undone itself. They were meant for that
// one, and not for whichever has taken its numbers.
const digit_delay_ticks = 5

// Both a tick and a pick can break a chain, so this has to be told of each.
pub type Gridlock {
  pub readonly watch: Watch = Watch(),
  // The latest tick in which the gridlock that was shown undid itself.
  pub readonly undone_at: Size? = none,
  // The id of the vehicle that has the number 1.
  first_id: Int? = none,
}

pub fn Gridlock.new() -> Gridlock { Gridlock {} }

// Returns its vehicles' positions, in the order of their numbers. It's empty if none is shown.
pub fn Gridlock.chain(self, flow: Traffic) -> List<Size> {
  flow.closed_chain(@watch.lasting(), @first_id) else []
}

// Returns who is blocked by whom in its chain.
pub fn Gridlock.links(self, flow: Traffic) -> List<Link> {
  claim flow.are_links_of(result, @chain(flow))

  @chain(flow).map(index => {
    next = flow.blocker(flow.street.vehicles[index]) else panic("a gridlock is closed")
    flow.link(index, next)
  })
}

// Follows the traffic from the tick `started`, when its own links were `shown`, to the tick `now`.
pub fn Gridlock.note_tick(edit self, flow: Traffic, shown: [Link], started: Size, now: Size) {
  @watch.look(flow.links(), now - started)
  if shown.any(link => not @watch.ages.has(link)) { @undone_at = now }
  @hold_numbers_still(flow)
}

// Forgets the chain that a pick has just broken. That starts no delay.
pub fn Gridlock.note_pick(edit self, flow: Traffic) {
  @watch.look(flow.links(), ticks: 0)
  @hold_numbers_still(flow)
}

// Without this, the numbers could change under the player's fingers when a second chain closes.
fn Gridlock.hold_numbers_still(edit self, flow: Traffic) { @first_id = @id_with_number(flow, 1) }

// Moves the numbers along the chain, so that the vehicle which had 2 has 1.
pub fn Gridlock.shift_numbers(edit self, flow: Traffic) { @first_id = @id_with_number(flow, 2) }

fn Gridlock.id_with_number(self, flow: Traffic, number: Int) -> Int? {
  @chain(flow).get(number - 1).map(index => flow.street.vehicles[index].driver.id)
}

pub fn Gridlock.takes_digits(self, now: Size) -> Bool {
  undone_at = @undone_at else return true
  now >= undone_at + digit_delay_ticks
}
