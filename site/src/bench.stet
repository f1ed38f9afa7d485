// The page's state: the setup that's saved in the browser, and all that follows from it.
import storage
import ./rules/presets
import ./rules/setup { Setup }
import ./rules/shaker { Limit }

live store = storage.slot("setup", presets.first_visit())

pub live setup = @store.value

// The profile that's judged and exported.
pub live tested = @setup.profile

live demand = @setup.shaker.demand(@tested, @setup.load, @setup.sigma)
pub live checks = Limit.all.map(limit => @setup.shaker.check(@demand, limit))
pub live verdict = @setup.shaker.judge(@demand)

pub fn change(make_change: fn(edit Setup)) {
  var next = copy @store.value
  make_change(edit next)
  @store.set(next)
}
