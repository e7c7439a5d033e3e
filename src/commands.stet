// Reads a line from a player who has signed in. A question is answered at once from the saved
// state, and an order waits for the next beat.
import server/store
import ./animal { Order }
import ./beat { Request }
import ./body { Height, max_leap, Species }
import ./describe
import ./news
import ./plain { Compass, meter, Pasture, Point }
import ./player { Name, Player }
import ./sight { View }
import ./state { has_faded, State }

const compass_trip = 50 * meter

// A cheetah stops short of a pasture to watch it, and short of a gazelle so as not to scare it.
const short_of_pasture = 50 * meter
const short_of_gazelle = 30 * meter

const not_yet_out = "You aren't on the plain yet. Try that again once you are."
const no_such_track = "There's no such track, or it has faded."

pub type Command = say(Text) | request(Request) | who | best | quit

// What's wrong with an order, in words for the player.
data Mistake { text: Text }

pub fn read(state: State, name: Name, line: Str) -> Command {
  answer(line, name, state.player(name), state.view_of(name), state.tracks, state.track_count)
}

// This is given only what the player may know.
fn answer(
  line: Str,
  name: Name,
  player: Player,
  sight: View?,
  tracks: store.Table<Int, Text>,
  track_count: Int,
) -> Command {
  words = line.lower_ascii().words().map(word => copy word)
  match words {
    ["quit"] => :quit
    ["who"] => :who
    ["best"] => :best
    ["help"] => :say(help(player.species))
    ["track"] => :say(track(player.last_track else track_count, player, tracks, track_count))
    ["track", number] => :say(track(number.parse_digits(10), player, tracks, track_count))
    ["again"] if player.whereabouts is :caught => :request(:again)
    else => {
      view = sight
        else return :say(if player.whereabouts is :caught { news.after_catch } else { not_yet_out })

      match words {
        [] | ["look"] => :say(describe.look(view))
        ["me"] => :say(describe.me(view, player.score(name, view.body)))
        ["again"] => :say("You haven't been caught.")
        else =>
          :request(:order(read_order(view, words) catch mistake { return :say(mistake.text) }))
      }
    }
  }
}

fn read_order(view: View, words: [Text]) -> Order {
  match words {
    ["stop" | "rest"] => :stop
    ["graze"] => :graze
    ["fawn"] => :fawn
    ["go", where_to] => :go(destination(view, where_to))
    ["leap"] => :leap(max_leap)
    ["leap", height] => :leap(read_height(height))
    ["l" | "left"] => :swerve(:left)
    ["r" | "right"] => :swerve(:right)
    ["chase", tag] => :chase(read_tag(tag) else fail Mistake { text: "Chase which number?" })
    ["s" | "sprint"] => :pace(:sprint)
    ["e" | "ease"] => :pace(:ease)
    else => fail Mistake { text: "That isn't a command. Type help for the list." }
  }
}

fn read_tag(word: Str) -> Int? { word.trim_prefix("#").parse_digits(10) }

fn read_height(word: Str) -> Height {
  if word.parse_digits(10) is some(number) and number > 0 and Height.of(number) is some(height) {
    return height
  }

  fail Mistake { text: "A leap is 1 to {max_leap} cm." }
}

fn destination(view: View, word: Str) -> Point {
  here = view.me.place
  if Compass.all.first_where(point => word == point.name or word == point.word) is some(point) {
    return here.moved(point.heading(), compass_trip)
  }

  pasture = match word {
    "herd" => Pasture.nearest(here)
    "green" => view.rain.pasture
    else => Pasture.from_name(word)
  }

  if pasture is some(chosen) { return approach(view, chosen.place, short_of_pasture) }

  tag = read_tag(word)
    else fail Mistake { text: "Go where? Try herd, a pasture, n, se or a number." }
  other = view.find(tag) else fail Mistake { text: "You can't see that one." }
  approach(view, other.place, short_of_gazelle)
}

fn approach(view: View, place: Point, cheetahs_margin: Int) -> Point {
  if view.me.species is :gazelle { return place }
  if view.me.place.distance_to(place) <= cheetahs_margin + 4 * meter {
    fail Mistake { text: "You're as near as you can get without scaring them." }
  }

  place.moved(place.bearing_to(view.me.place), cheetahs_margin)
}

fn track(wanted: Int?, player: Player, tracks: store.Table<Int, Text>, track_count: Int) -> Text {
  // A player's own last track is drawn as it's saved, however old it is.
  claim if wanted == player.last_track and wanted is some(last) and tracks.row(last) is some(text) {
    result == text
  }

  number = wanted else return "Which track? Give its number."
  if has_faded(number, track_count) and number != player.last_track { return no_such_track }
  tracks.get(number) else no_such_track
}

fn help(species: Species) -> Text {
  own = match species {
    :gazelle => """
      graze        on green grass, eat a mouthful every 4 beats: 1% more peak, up to
                   your prime; but head down, you don't rest and see only 20 m
      fawn         with a peak of 65%, give 30% to carry one; 20 mouthfuls raise it
      leap [CM]    show off, as high as you can or lower; 50 cm costs 2% strength
      l, r         in a chase, swerve left or right; wait until it's on your heels,
                   and if it's to one side, cut back across its path
      again        after you're caught, start a new life
      """
    :cheetah => """
      chase N      sprint after gazelle N; start within about 30 m
      l, r         in a chase, guess which way it's about to swerve
      e, s         in a chase, ease off to turn tighter, or sprint again
      """
  }

  shared = """
    look         see who is near, and how high you saw them leap (or just Enter)
    go WHERE     trot to herd, green, acacia, kopje, waterhole, n, ne, e... or a number
    stop         stand and rest; for a cheetah, also give up a chase
    me, who      your condition and score, or everyone's scores
    best         the ten gazelles that raised the most fawns in one life
    track [N]    draw your last chase again, or track N
    quit         leave; your animal waits as it is
    """
  "{own}\n{shared}"
}
