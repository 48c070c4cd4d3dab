// The latest version of each screen, which all connections share.
import shared_state { SharedState, Table, Visitor }
import ./refusal { Refusal }
import ./screen { Screen }

const max_screens = 10_000

pub shared port Screens = SharedState<Catalog>

// An upload makes a new version, so whoever holds an earlier one never sees it change.
pub data Version { number: Int, screen: Frozen<Screen> }

// All screens take their numbers from one counter, so no number ever means two things.
pub type Catalog { latest: Table<Text, Version> = Table(), last_number: Int = 0 }
  claim @latest.size() <= max_screens

fn Catalog.visit_tables(edit self, edit visitor: Visitor) { @latest.visit(edit visitor) }

pub fn new() -> SharedState<Catalog> { shared_state.new(Catalog {}, Catalog.visit_tables) }

// Adds or replaces a screen, and returns its version's number.
pub fn Catalog.put(edit self, name: Str, screen: Frozen<Screen>) -> Int {
  claim if succeeds { result == @last_number and result > old @last_number }

  // That number names this screen, and no other screen is touched.
  claim if succeeds {
    @latest.get(name) is some(stored)
      and stored.number == result
      and identical(stored.screen, screen)
  }

  claim every other: Text {
    other == name or identical(@latest.get(other), (old @latest).get(other))
  }

  if @latest.size() >= max_screens and not @latest.has(name) {
    fail Refusal(:full, "the server already has {max_screens} screens")
  }

  @last_number += 1
  @latest.put(name, Version { number: @last_number, screen })
  @last_number
}

pub fn Catalog.find(self, name: Str) -> Version {
  claim if succeeds {
    @latest.get(name) is some(stored) and identical(stored, result)
  }

  @latest.get(name) else fail Refusal(:no_such_screen, "there's no screen {name}")
}

pub fn Catalog.delete(edit self, name: Str) {
  claim if succeeds { not @latest.has(name) }
  claim every other: Text {
    other == name or identical(@latest.get(other), (old @latest).get(other))
  }

  _ = @find(name)
  @latest.remove(name)
}

pub fn Catalog.names(self) -> List<Text> { @latest.keys().sorted() }
