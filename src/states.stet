// What has become of each item.
import ./queue { Item }

pub type State =
  | waiting     // never launched
  | succeeded   // its latest job succeeded
  | failed      // its latest job failed
  | unfinished  // it may have run, but its end isn't known

pub type States { by_name: Map<Text, State> = Map() }

pub fn States.new() -> States { States {} }

pub fn States.get(self, name: Str) -> State { @by_name.get(name) else :waiting }

pub fn States.set(edit self, name: Str, state: State) { @by_name[name] = state }

// The items that are in one of these states, in their order.
pub fn States.select(self, items: [Item], wanted: [State]) -> List<Item> {
  items.filter(item => wanted.has(@get(item.name)))
}

pub fn States.get_each(self, items: [Item]) -> List<State> { items.map(item => @get(item.name)) }
