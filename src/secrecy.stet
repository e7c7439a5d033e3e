// Proofs that nobody is told another's condition. Each takes two worlds that look alike, in which
// the other animals may have any strength, peak, fawn, memory and plans, and shows that they get
// the same answer. Nothing here is ever run.
import ./animal { Animal }
import ./beat { Outcome }
import ./commands
import ./news
import ./player { Name, Player }
import ./savanna { Savanna }
import ./sight { Tag }
import ./state { State }

// This lists what shows, and doesn't use Figure, so that a field that's added there is caught.
spec fn look_alike(a: Animal, b: Animal) -> Bool {
  a.tag == b.tag
    and a.player == b.player
    and a.is_in_chase() == b.is_in_chase()
    and a.is_grazing() == b.is_grazing()
    and a.body.species == b.body.species
    and a.body.place == b.body.place
    and a.body.heading == b.body.heading
    and a.body.speed == b.body.speed
}

// All the animals look alike, and the one with this tag is the very same.
spec fn look_alike_to(tag: Tag, a: Savanna, b: Savanna) -> Bool {
  a.rain == b.rain and a.animals.size == b.animals.size and every i, animal in a.animals {
    look_alike(animal, b.animals[i]) and (animal.tag != tag or animal == b.animals[i])
  }
}

// The same for a player. The other players' records may differ too, with the bodies in their dens.
spec fn look_alike_to_player(name: Name, a: State, b: State) -> Bool {
  a.savanna.animals.size == b.savanna.animals.size
    and every i, animal in a.savanna.animals {
      other = b.savanna.animals[i]
      look_alike(animal, other) and (animal.player != name or animal == other)
    }
    and a.savanna.rain == b.savanna.rain
    and a.players.get(name) == b.players.get(name)
    and identical(a.tracks, b.tracks)
    and a.track_count == b.track_count
}

// A view is all that the computer's animals decide by.
pub proof fn a_view_keeps_secrets(tag: Tag, a: Savanna, b: Savanna) {
  require look_alike_to(tag, a, b)

  claim if a.view(tag) returns x and b.view(tag) returns y { x == y }

  prove a.figures() == b.figures()
}

pub proof fn a_players_view_keeps_secrets(name: Name, a: State, b: State) {
  require look_alike_to_player(name, a, b)

  claim if a.view_of(name) returns x and b.view_of(name) returns y { x == y }
}

pub proof fn a_reply_keeps_secrets(name: Name, line: Str, a: State, b: State) {
  require look_alike_to_player(name, a, b)

  claim if commands.read(a, name, line) returns x and commands.read(b, name, line) returns y {
    x == y
  }

  a_players_view_keeps_secrets(name, a, b)
}

pub proof fn the_news_keeps_secrets(
  name: Name,
  before_a: State,
  outcome_a: Outcome,
  after_a: State,
  before_b: State,
  outcome_b: Outcome,
  after_b: State,
) {
  require look_alike_to_player(name, before_a, before_b),
    look_alike_to_player(name, after_a, after_b)

  // What came of the others' orders may differ too, such as asking for a fawn.
  require outcome_a.events == outcome_b.events,
    outcome_a.tracks == outcome_b.tracks,
    outcome_a.answers.filter(answer => answer.name == name)
      == outcome_b.answers.filter(answer => answer.name == name)

  claim if news.for_player(name, before_a, outcome_a, after_a) returns x
      and news.for_player(name, before_b, outcome_b, after_b) returns y {
    x == y
  }

  // The news is made from the player's views on either side of the beat.
  a_players_view_keeps_secrets(name, before_a, before_b)
  a_players_view_keeps_secrets(name, after_a, after_b)
}

spec fn fawns_raised(state: State, player: Player) -> Int? {
  match player.whereabouts {
    :on_plain(tag) => state.savanna.animals.first_where(each => each.tag == tag)?.body.fawns_raised
    :in_den(body) => body.fawns_raised
    :unborn | :caught => 0
  }
}

pub proof fn the_scores_keep_secrets(names: [Name], a: State, b: State) {
  require every name in names {
    a.players.get(name) is some(x)
      and b.players.get(name) is some(y)
      and x.species == y.species
      and x.wins == y.wins
      and x.losses == y.losses
      and x.best == y.best
      and fawns_raised(a, x) == fawns_raised(b, y)
  }

  claim if a.scores(names) returns x and b.scores(names) returns y { x == y }
}
