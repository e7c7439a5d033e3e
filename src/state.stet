// Everything that's saved.
import server/saved_state
import server/store
import ./body { Body }
import ./player { Best, Name, Player, Score, Whereabouts }
import ./savanna { Savanna }
import ./sight { View }
import ./wildlife { Wildlife }

const max_players = 100_000
pub const tracks_kept = 1000
const best_listed = 10

pub data PlayerIndexes { last_track: store.Index<Int>, rank: store.Index<(Int, Int)> }

pub PlayerIndexes is store.Indexes<Name, Player> {
  fn add_keys(edit self, _name: Name, player: Player) {
    if player.last_track is some(number) { @last_track.add(number) }
    if player.best.fawns > 0 { @rank.add(player.best.rank()) }
  }
}

pub data State {
  savanna: Savanna = Savanna(),
  wildlife: Wildlife = Wildlife(),
  players: store.Table<Name, Player, store.InMemory, PlayerIndexes> =
    store.Table(max_rows: max_players),
  tracks: store.Table<Int, Text> = store.Table(),  // The latest and each player's last, drawn.
  track_count: Int = 0,
}

pub State is store.Tables

pub const database = saved_state.Database<State>.new()

pub State is saved_state.Stored {
  fn rules(before: State, after: State, edit tx: saved_state.Tx) {
    keys_are_kept = after.players.all_changes(before.players, (_, was, now) => keeps_key(was, now))
    tx.guard_rule("a name always belongs to the key that it was given", keys_are_kept)
  }
}

fn keeps_key(was: Player?, now: Player?) -> Bool { was is none or now?.key_hash == was?.key_hash }

pub type JoinRefusal = name_taken | no_room

pub fn State.join(edit self, name: Name, player: Player) {
  claim if (old @players).has(name) { fails }

  if @players.has(name) { fail JoinRefusal.name_taken }
  if @players.size() >= max_players { fail JoinRefusal.no_room }
  @players.insert(name, player)
}

pub fn State.accepts_key(self, name: Name, key: Str) -> Bool {
  @players.get(name) is some(player) and player.has_key(key)
}

pub fn State.player(self, name: Name) -> Player {
  @players.get(name) else panic("a player is never removed")
}

fn State.body_of(self, name: Name) -> Body? {
  match @player(name).whereabouts {
    :on_plain(tag) => @savanna.animal(tag).body
    :in_den(body) => body
    :unborn | :caught => none
  }
}

pub fn State.scores(self, names: [Name]) -> List<Score> {
  names.map(name => @player(name).score(name, @body_of(name)))
}

// The gazelles with the highest best. Those of equal rank are in the table's order, which is by
// name.
pub fn State.best_names(self) -> List<Name> {
  @players.all_by(it => it.rank).limit(best_listed).keys()
}

pub fn State.count_fawns(edit self, name: Name, fawns: Size) {
  claim identical(self, State { ..old self, players: @players })
  claim every other: Name { @whereabouts(other) == (old self).whereabouts(other) }
  claim every other: Name { @last_track(other) == (old self).last_track(other) }

  player = @player(name)
  if fawns > player.best.fawns {
    @players.put(name, Player { ..player, best: Best { fawns, beat: @savanna.beats } })
  }
}

pub spec fn State.whereabouts(self, name: Name) -> Whereabouts? { @players.get(name)?.whereabouts }

pub spec fn State.last_track(self, name: Name) -> Int? { @players.get(name)?.last_track }

pub fn State.set_whereabouts(edit self, name: Name, whereabouts: Whereabouts) {
  claim identical(self, State { ..old self, players: @players })
  claim every other: Name {
    @whereabouts(other) == if other == name { whereabouts } else { (old self).whereabouts(other) }
  }

  claim every other: Name { @last_track(other) == (old self).last_track(other) }

  @players.put(name, Player { ..@player(name), whereabouts })
}

pub fn State.count_chase(edit self, name: Name, track_number: Int, has_won: Bool) {
  claim identical(self, State { ..old self, players: @players, tracks: @tracks })
  claim every other: Name { @whereabouts(other) == (old self).whereabouts(other) }

  var player = @player(name)
  earlier_track = replace(edit player.last_track, track_number)
  if has_won { player.wins += 1 } else { player.losses += 1 }
  @players.put(name, player)
  if earlier_track is some(number) { @drop_track_if_unwanted(number) }
}

// A track that has faded can only be drawn by a player whose last chase it was.
pub fn has_faded(number: Int, track_count: Int) -> Bool { number <= track_count - tracks_kept }

pub fn State.drop_track_if_unwanted(edit self, number: Int) {
  claim identical(self, State { ..old self, tracks: @tracks })
  claim every other: Int {
    if other != number
        or not has_faded(number, @track_count)
        or (any name: Name { @last_track(name) == number }) {
      @tracks.row(other) == (old @tracks).row(other)
    }
  }

  if has_faded(number, @track_count) and @players.count_by(it => it.last_track, number) == 0 {
    @tracks.remove(number)
  }
}

// Returns none unless the player's animal is on the plain.
pub fn State.view_of(self, name: Name) -> View? {
  // A player is only ever shown their own animal's view.
  claim if result is some(view) { view.me.player == name }

  @savanna.view(try @savanna.tag_of(name))
}
