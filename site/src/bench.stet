// The page's state: the setup that's saved in the browser, and all that follows from it.
import storage
import ./rules/presets

live store = storage.slot("setup", presets.first_visit())

pub live setup = @store.value
