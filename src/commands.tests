import ./stage { Stage }

fn order(name: Name, line: Str) -> Order? {
  :request(:order(wanted)) = read(Stage().state, name, line) else return none
  wanted
}

test order {
  "ann", "leap"        => :leap(200)
  "ann", " LEAP  120 " => :leap(120)
  "ann", "l"           => :swerve(:left)
  "ann", "right"       => :swerve(:right)
  "ann", "graze"       => :graze
  "ann", "fawn"        => :fawn
  "ann", "go north"    => :go(Point { east: 3000, north: 5000 })
  "ann", "go w"        => :go(Point { east: 48_000, north: 0 })
  "ann", "go kopje"    => :go(Pasture.kopje.place)
  "ann", "go herd"     => :go(Pasture.acacia.place)
  "bo", "chase #30"    => :chase(30)
  "bo", "e"            => :pace(:ease)
  "bo", "s"            => :pace(:sprint)
}

fn reply(name: Name, line: Str) -> Text? {
  :say(text) = read(Stage().state, name, line) else return none
  text
}

test reply {
  "ann", "me"                        => "Strength 80%, peak 80%. You could leap 160 cm.\nPrime 100%. You carry no fawn.\nann, gazelle: 0 fawns, best 0, 0 escapes, caught 0 times"
  "ann", "leap 0"                    => "A leap is 1 to 200 cm."
  "ann", "leap 201"                  => "A leap is 1 to 200 cm."
  "ann", "leap 99999999999999999999" => "A leap is 1 to 200 cm."
  "ann", "again"                     => "You haven't been caught."
  "ann", "go 1"                      => "You can't see that one."
  "ann", "go 77"                     => "You can't see that one."
  "ann", "go home"                   => "Go where? Try herd, a pasture, n, se or a number."
  "ann", "track"                     => "There's no such track, or it has faded."
  "ann", "track x"                   => "Which track? Give its number."
  "bo", "me"                         => "Strength 90%, peak 90%. You could reach 104 km/h.\nbo, cheetah: 0 catches, 0 misses"
  "bo", "chase ann"                  => "Chase which number?"
  "bo", "go 30"                      => "You're as near as you can get without scaring them."
  "bo", "dance"                      => "That isn't a command. Type help for the list."
}

test "a cheetah stops short of a pasture" {
  :go(place) = order("bo", "go acacia") else panic("no order")
  expect (place.distance_to(Pasture.acacia.place) - 50 * meter).abs() <= 1
}

test "a caught gazelle can see its track and the scores or start again, and nothing else" {
  var stage = Stage()
  _ = stage.play(stage.chase_ann())
  stage.wait(15)
  expect read(stage.state, "ann", each("leap", "look")) == :say(news.after_catch)
  expect read(stage.state, "ann", "track") is :say(text) and text.starts_with("Track 1: ")
  expect read(stage.state, "ann", "again") == :request(:again)
  expect read(stage.state, "ann", "best") == :best
}

test "help and the greeting teach a gazelle its living" {
  stage = Stage()
  lesson = each("green", "graze", "fawn", "20 m")
  expect stage.ask("ann", "help").contains(lesson)
  expect news.arrival(stage.view("ann"))[1].contains(lesson)
  expect stage.ask(each("ann", "bo"), "help").contains("\nbest ")
}

type Verb = go | leap | chase | track | help

test "any argument gets an answer" (verb: Verb, argument: Text) {
  expect read(Stage().state, "bo", "{verb.name} {argument}") is :say(_) | :request(_)
}
