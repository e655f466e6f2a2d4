// The state of the interface.
import random
import ./cashiers { Cashier }

pub type App { pub readonly on_duty: List<Cashier> }

pub fn App.new(seed: Int) -> App {
  var rng = random.new(seed)
  App { on_duty: rng.sample(Cashier.all, 4) }
}
