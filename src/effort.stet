// A limit on the work for one repair. Sharing out kits is NP-hard, so some jobs would take years.
pub type Effort { steps_left: Size }
pub data GaveUp {}

pub fn Effort.new(steps: Size) -> Effort { Effort { steps_left: steps } }

pub fn Effort.spend(edit self, steps: Size) {
  if steps > @steps_left { fail GaveUp {} }
  @steps_left -= steps
}
