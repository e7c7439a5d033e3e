# Notes

## What must always hold
1. Nobody leaps higher or turns more sharply than their condition and speed allow. Faster means
   wider, and every leap is paid for.
2. I'm only caught if the cheetah and I are in the same place at the same moment.
3. Nobody else can see my strength, or whether I carry a fawn, and while our chase lasts my rival
   isn't told my speed as a figure. A computer-run hunter picks only from what it has seen.
4. No chase lasts long. Each ends with a drawn track, and a swerve that it names is real. I can
   always see the track of my last.
5. My condition carries over. Leaving, coming back or a restart doesn't rest me, keep me young, or
   save me from a chase.
6. Only I can play my animal.
7. Every fawn in my score was paid for in that life, with 30% of my peak and 20 mouthfuls eaten
   head down on green grass.
8. My peak never passes my prime.
9. With my head down, I see nothing beyond 20 m.
10. `look` doesn't mislead me. A speed is the one that the animal really has, and a leap's age is
    that of the leap whose height it shows. A number that it showed me in the last 60 beats never
    stands for another animal.
11. Once neither of us is in a chase, I'm told of any cheetah that I can see within 65 m.
12. A cheetah that comes out of its den can't chase me for 12 beats. A restart doesn't shorten that.
13. I'm told the height of every leap that my prey makes, exactly once.

## Other rules that a player would notice

### The plain
- The plain is 500 m square and wraps around. It has three herds of eight, which slowly replace
  their dead, and five computer-run cheetahs. It keeps going while nobody is connected, but nothing
  moves while the server is down, not even the rain.
- Numbers from 1 to 99 are given in turn, and then the lowest above that if none of those can be.
  An animal that comes back gets a new one, like any other.
- Where a new player starts may depend on how rested the computer's hunters are.
- The computer's hunters take a gazelle that they haven't seen leap to be worth 80 cm, and prefer
  nearer ones. They give up on one that leaps 150 cm on the run. Its gazelles neither graze nor
  have fawns.

### Orders
- An order takes effect at the next beat. A player may give four in a beat, and more are dropped,
  as are any that are waiting when the connection ends. Questions are answered at once, but lines
  typed on signing in wait for the animal to come out.
- Players' orders are taken in a chance order, and before the computer's. That decides who gets a
  gazelle that two pick in one beat, since it has one pursuer at a time.
- A leap takes a beat, in which the gazelle can't turn or speed up. Nothing replaces it.

### What shows
- Strength shows in how an animal leaps, runs and turns, and so can a fawn's price. A full leap or a
  flat-out speed gives a strength away to within a few percent. A raised fawn is in its mother's
  score for all to see.
- `look` gives a speed even if it rounds to 0 km/h, and shows a bystander both speeds in a chase.
  A chase's line gives the distance and the player's own speed.
- A gazelle sees each leap or chase as its head was at that moment, from where it stood as the beat
  began. Head down, it's told how a chase ended only if both animals end it within 20 m. It keeps
  the leaps that it already knew, and can still ask for pastures, tracks and scores.
- A leap is forgotten early if the gazelle or the watcher leaves the plain.
- In the beat when its chase ends, a hunter is told of its prey's leap in a bystander's words.
- A gazelle that comes out, or whose player comes back, is shown a `look`. That takes the place of
  warnings about the cheetahs that are already near. A chase that begins and ends in one beat brings
  no fresh warning.

### Chases and tracks
- A cheetah needs 30% strength to start a chase, and can only catch the gazelle that it's chasing.
  It stops when it's spent, at 10% or less, or when its prey is out of sight. After any chase it
  pants for 12 beats, even if it's "fully rested" sooner.
- A meal adds 15% to a cheetah's peak, and a miss takes 4%, unless that would leave less than 70%.
  An escape takes up to 4% from a gazelle's, by the length of the chase.
- A swerve lasts two beats, and another order to that side in the second holds it for two more. One
  that a later order in the same beat replaces, or that the chase ends before, isn't made, and isn't
  on the track.
- The deciding swerve is the last one before a catch, or the one with the narrowest miss in an
  escape. It's measured as a whole, until the next begins or a leap cuts it short. A close pass at
  any other time isn't told. A chase with no swerve is drawn without a close-up.
- A finished track is meant to reveal what happened, so it has both speeds and radii, and says when
  a cheetah was spent. It can be drawn in a later chase too. Until a player has had a chase, `track`
  draws the latest one on the plain.

### Grazing, fawns and age
- A beat ends with aging, then mouthfuls, then the rain, and then heads come up that are off the
  green. A gazelle takes a few meters to stop, and gets no mouthful if that carries it off the green.
- Being chased and going home also lift a head, and any lift loses a part-eaten mouthful. A second
  `graze` is answered like the first, and loses nothing. A mouthful that was part-eaten when a fawn
  was begun goes to the fawn.
- The beat at whose end a gazelle goes home counts toward its age, but finishes no mouthful. The
  beat at whose end it comes out doesn't count.
- A caught gazelle has 0 fawns, even before its player types `again`. Its best keeps them.
- Gazelles with the same best rank by the beat in which they first reached it, and then by name.

### Leaving and restarts
- If a player quits or is cut off in a chase, their cheetah gives up at the next beat, and the
  computer dodges for their gazelle. The result counts. A cheetah stays on the plain until it stops
  panting.
- A chase that's under way when the server stops, in good order or not, doesn't wait for its players
  when it starts. Until its player is back, a cheetah chases by reflex at the pace that it had. That
  includes one whose player left just before the stop, with no beat saved in between.
- A cheetah waits its 12 beats afresh each time that it comes out, and is told so whatever number it
  names. That includes one that was sent home since a beat ran before its player was back from a
  restart. Coming back to one that never left the plain starts no wait.
- A player comes back from a restart with their head up. Otherwise, one who is back before a beat
  has missed them is still grazing.
- If a beat can't be saved, time stands still, and orders are lost until it moves again. Every
  player is told, including one who arrives meanwhile.
- In data from older builds, a gazelle that had no age counts from zero, and a savanna that had no
  rain starts at acacia. Numbers that were freed before any were kept back can be given at once.
  A last track that faded before those were kept can't be brought back.

### Connections
- Players get a random key and never send a password. A lost key can't be replaced.
- A name keeps its species for good, and is never freed. Coming back ends any older connection with
  that name.
- Before sign-in, a wrong key or a line that isn't a command ends the connection.
- The server takes 200 connections and 100,000 names, and 300 tries at a new name an hour from one
  address. A line may have 256 bytes. A connection ends if it's silent for an hour (five minutes
  before sign-in), or falls 64 KB behind on its news.
