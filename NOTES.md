# Notes

## Open questions
None.

## What must always hold
1. Nobody leaps higher than their condition and speed allow, and every leap is paid for.
2. Nobody turns more sharply than their condition and speed allow. Faster means wider.
3. I'm only caught if the cheetah and I are in the same place at the same moment.
4. Nobody else can see my strength, or whether I carry a fawn. A computer-run hunter picks only from
   what it has seen.
5. No chase lasts long, and each one ends with a drawn track. A swerve that it names is real.
6. My condition carries over. Leaving, coming back or a restart doesn't rest me, keep me young, or
   save me from a chase.
7. Only I can play my animal.
8. I can always see the track of my last chase.
9. While my chase lasts, I'm never told my rival's speed or strength as a figure.
10. Every fawn in my score was paid for in that life, with 30% of my peak and 20 mouthfuls eaten
    head down on green grass.
11. With my head down, I see nothing beyond 20 m.
12. My peak never passes my prime.
13. A speed that `look` shows me is the one that the animal really has.
14. The age that `look` gives a leap is the age of the leap whose height it shows.
15. Once neither of us is in a chase, I'm told of any cheetah that I can see within 65 m.
16. A cheetah that comes out of its den can't chase me for 12 beats. A restart doesn't shorten that.
17. I'm told the height of every leap that my prey makes, exactly once.
18. A number that `look` showed me in the last 60 beats never stands for another animal.

## Other rules that a player would notice
- The plain is 500 m square and wraps around. It has three herds of eight, which slowly replace
  their dead, and five computer-run cheetahs. It keeps going while nobody is connected.
- Numbers from 1 to 99 are given in turn, and then the lowest above that if none of those can be.
  An animal that comes back gets a new one, like any other. Data that was saved before numbers were
  kept back doesn't say which had just been freed, so those can be given at once.
- An order takes effect at the next beat. A player may give four in a beat, and more are dropped.
  Questions are answered at once, but lines typed on signing in wait for the animal to come out.
  Orders that are still waiting when their connection ends are dropped.
- "The same place" is within a paw's reach, which is 1.5 m.
- Strength still shows in how an animal leaps, runs and turns. A chase's line gives the distance and
  the player's own speed. A finished track is meant to reveal what happened, so it has both speeds
  and radii, and says when a cheetah was spent, which means 10% or less. It can be drawn in a later
  chase too.
- `look` gives a speed even if it rounds to 0 km/h. Flat out, that lets a bystander work out the
  animal's strength to within a few percent. A bystander is shown both speeds in a chase.
- A fawn's price can show in the same ways, and a raised one is in its mother's score for all to see.
- Where a new player starts may depend on how rested the computer's hunters are.
- A gazelle has one pursuer at a time. If two players pick it in the same beat, chance decides, and
  players go before the computer. A cheetah can only catch the gazelle that it's chasing.
- A cheetah needs 30% strength to start a chase. It stops at 10%, or when its prey is out of sight,
  and then pants for 12 beats, even if it's "fully rested" sooner.
- A cheetah waits its 12 beats afresh each time that it comes out, and is told so whatever number it
  names. That includes one that was sent home since a beat ran before its player was back from a
  restart. Coming back to one that never left the plain starts no wait.
- A leap takes a beat, in which the gazelle can't turn or speed up. It's remembered for 90 beats, or
  until the gazelle or the watcher leaves the plain.
- In the beat when its chase ends, a hunter is told of its prey's leap in a bystander's words.
- The computer's hunters take a gazelle that they haven't seen leap to be worth 80 cm, and prefer
  nearer ones. They give up on one that leaps 150 cm on the run.
- A meal adds 15% to a cheetah's peak, and a miss takes 4%, unless that would leave less than 70%.
  An escape takes up to 4% from a gazelle's, by the length of the chase.
- A gazelle loses 1% of its peak for every 60 beats that it has itself spent on the plain, down to
  35%. That counts the beat at whose end it goes home, and not the one at whose end it comes out.
  A new life counts from zero, and so does a gazelle that was saved before there was a count.
- Acacia, kopje and waterhole are green in turn, for 300 beats each, out to 40 m. The rain doesn't
  move while the server is down. A savanna that was saved before there was rain starts at acacia.
- Every 4 unbroken beats head down give a mouthful, and no rest. A beat ends with aging, then
  mouthfuls, then the rain, and then heads come up that are off the green. A gazelle takes a few
  meters to stop, and gets no mouthful if that carries it off the green.
- `stop`, `go` and `leap` lift a head and lose a part-eaten mouthful, and so do being chased and
  going home. A second `graze` is answered like the first, and loses nothing.
- The beat at whose end a gazelle goes home finishes no mouthful.
- A player comes back from a restart with their head up. Otherwise, one who is back before a beat
  has missed them is still grazing.
- Players' orders are taken in a chance order, and a gazelle sees each leap or chase as its head was
  at that moment, from where it stood as the beat began. It keeps the leaps that it already knew,
  and can still ask for pastures, tracks and scores.
- A gazelle that comes out, or whose player comes back, is shown a `look`. That takes the place of
  warnings about the cheetahs that are already near. A chase that begins and ends in one beat brings
  no fresh warning.
- A grazing gazelle is told how a chase ended only if both animals end it within 20 m.
- A gazelle's prime is 100%, less 1% for each 60 beats of its age, down to 35%. A mouthful adds 1%
  to its peak, up to its prime, unless it carries a fawn.
- A fawn needs a peak of 65%, takes 30% of it, and is raised by the next 20 mouthfuls, including one
  that was part-eaten. It's only lost to a catch. The computer's gazelles neither graze nor have any.
- A caught gazelle has 0 fawns, even before its player types `again`. Its best keeps them.
- Gazelles rank by their best, then by the beat in which they first reached it, then by name.
- A swerve that a later order in the same beat replaces, or that the chase ends before, isn't made,
  and isn't on the track. Nothing replaces a leap.
- The deciding swerve is the last one before a catch, or the one with the narrowest miss in an
  escape. A swerve lasts two beats, and another order to that side in the second holds it for two
  more. It's measured as a whole, until the next begins or a leap cuts it short. A close pass at any
  other time isn't told. A chase with no swerve is drawn without a close-up.
- Until a player has had a chase, `track` draws the latest one on the plain. A last track that had
  already faded before these were kept can't be brought back.
- If a player quits or is cut off in a chase, their cheetah gives up at the next beat, and the
  computer dodges for their gazelle. The result counts. A cheetah stays on the plain until it stops
  panting. An animal that's away neither rests nor ages.
- A chase that's under way when the server stops, in good order or not, goes on when it starts, and
  doesn't wait. Until its player is back, a cheetah chases by reflex at the pace that it had. That
  includes one whose player left just before the stop, with no beat saved in between.
- A plain client has no encryption, so players get a random key and never send a password. A lost
  key can't be replaced.
- A name keeps its species for good. Coming back ends any older connection with that name.
- If a beat can't be saved, time stands still, and orders are lost until it moves again. Every
  player is told, including one who arrives meanwhile.
- Before sign-in, a wrong key or a line that isn't a command ends the connection.
- The server takes 200 connections and 100,000 names, and 300 tries at a new name an hour from one
  address. Names are never freed. A line may have 256 bytes. A connection ends if it's silent for
  an hour (five minutes before sign-in), or falls 64 KB behind on its news.
