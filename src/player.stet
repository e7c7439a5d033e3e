// What's kept about a person who plays.
import sha256
import ./body { Body, Species }
import ./sight { Tag }

pub const max_name_size = 16

// A name is shown to other players, so it's kept to letters that can't pass for anything else.
pub type Name = Text where 2 <= it.size <= max_name_size and it.bytes.all(c => c is 'a'..='z')

// While a player is away, their animal waits in its den exactly as it was.
pub type Whereabouts = unborn | on_plain(Tag) | in_den(Body) | caught

// The most fawns that a gazelle has raised in one life, and the beat in which it first got there.
pub data Best { fawns: Size = 0, beat: Int = 0 }

// A lower rank comes first.
pub fn Best.rank(self) -> (Int, Int) { (-@fawns, @beat) }

pub data Player {
  key_hash: [u8; 32],
  species: Species,
  whereabouts: Whereabouts = :unborn,
  wins: Int = 0,  // A cheetah's catches, or a gazelle's escapes.
  losses: Int = 0,
  last_track: Int? = none,
  best: Best = Best {},
}

// What anyone may know of a player. Their record isn't, since it has the body in their den.
pub data Score { name: Name, species: Species, wins: Int, losses: Int, fawns: Size, best: Best }

// `body` is the player's living animal, if they have one.
pub fn Player.score(self, name: Name, body: Body?) -> Score {
  fawns = body?.fawns_raised else 0
  Score { name, species: @species, wins: @wins, losses: @losses, fawns, best: @best }
}

// A key is random and long, so a fast hash is enough to protect it on disk.
pub fn Player.new(key: Str, species: Species) -> Player {
  Player { key_hash: sha256.sha256(key), species }
}

pub fn Player.has_key(self, key: Str) -> Bool { sha256.sha256(key) == @key_hash }
