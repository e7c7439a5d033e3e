# Reviews

## 2027-01-07, at 1eed01d

I found two bugs. Neither loses data or breaks a numbered rule in NOTES.md.

### Bugs

**1. A track says that the cheetah "cut the corner" when it overshot and ran wide.**

Input: `join ann gazelle`, type `fawn` to look weak, and wait to be chased. Type `l` once, when the gauge first shows 14 m or less.

Right answer: a last line that agrees with the picture, such as the program's own "It bought time, but the cheetah closed in again." The spec has the track show the swerve that decided the chase, and this line is where a player learns why they were caught.

What it did: here the cheetah missed, went round the outside of the turn, fell back, and made its catch 2.5 s after the swerve.

    Track 17: cheetah #28 caught gazelle #32 (di) after 4.0 s.
    ...
    +-- the swerve that decided it, 48 m across -----------------------------+
    |                                                           g            |
    |                                                         ..             |
    |                                                        .               |
    |                                                       .                |
    |                                                      .                 |
    |                                                     .          c       |
    |                                                    .       ####        |
    |                                                  ..      ##            |
    |                                               ...    ####              |
    |                                             ..    ###                  |
    |                                        =====######                     |
    |       C############!###########G=====S=                                |
    +------------------------------------------------------------------------+
    ...
    At 1.5 s the gazelle swerved left, 12 m ahead.
    The gazelle, at 38 km/h, turned 60 degrees on a radius of 13 m.
    The cheetah, at 83 km/h, turned 23 degrees on a radius of 61 m.
    It came too early, and the cheetah cut the corner.

Of 88 chases played that way, 55 ended with that line, and in 20 of those the close-up has the cheetah on the outside. Random play also gave it for a cheetah that "hardly turned", and made its catch 11.6 s after the swerve.

**2. On a busy plain, `chase N` goes after a different gazelle from the one that was picked.**

Input: have 70 players on a new plain, which makes 99 animals. Cheetah bo's `look` lists a player's gazelle as #94. In the next beat, that player types `quit`, and someone types `join newcomer gazelle`. Bo then types `chase 94`.

Right answer: "You can't see that one.", as on a quiet plain. Choosing a target by watching it is the cheetah's whole game, and bo is never told that the number has changed hands. The server takes 200 players.

What it did: "You burst after gazelle #94 (newcomer)!", from 87 m. Bo had never seen that animal, and calling a chase off counts as a miss.

### For the owner to decide

These may be deliberate, but each could hurt a player.
- **A bystander can read a strength during a chase.** Bo saw just "fleeing", while cy saw "fleeing at 72 km/h". That's the top speed at 67%, which is just what ann's gauge had. A second connection is enough. This is the open question in NOTES.md.
- **Leaving wipes out a bad leap, and shakes off a stalker.** Ann leapt 20 cm in bo's sight and quit, and his `chase` was refused. A few beats later she was back in the same spot, with a new number and "no leap seen".
- **`track` shows chases that the player couldn't see.** A gazelle with her head down can draw any recent chase, and so learn which cheetah has just spent itself. Rule 11 says that she sees nothing beyond 20 m.
- **A track's figures can look like an impossible turn.** The speed is from the start of the swerve, and the radius is over all of it, as the animal slows. In README.md's example, 75 km/h on 16 m would take 27 m/s², and a fresh gazelle has 24.
- **One address can shut others out.** With 200 connections that had only typed `help`, a caller from another address got "The savanna is full." Names are never freed, so at 300 an hour one address could also use them all up in two weeks.

### What I tried

All of it was on the built server, over TCP, and nothing else went wrong.
- Random games of 15 and 150 players, with about 3,600 tracks, 1,800 reconnections and 36 restarts, by signal and by kill. No beat failed, no track changed, no fawn skipped a mouthful, and no `look` had an animal out of sight or a leap older than 90 beats.
- Odd names, bytes and numbers, lines of 256 and 257 bytes, five orders in a beat, another's key, HTTP, and a 301st name.
- A restart in a chase, fourteen gazelles racing for a tie in `best`, 200 gazelles leaping in every beat, floods of blank lines, and five minutes' silence before sign-in.
- Data that was cut short, damaged, partly missing, behind a link or in use by another server, both older folders, and writes that fail for a while.

I didn't try an hour's silence, or 100,000 names.

## 2027-01-07, a second review, at 286ff29

I looked where the first didn't: at what the news leaves out, and at the limits. I found two more bugs, both in the news. Neither loses data or breaks a numbered rule in NOTES.md. The code hasn't changed, so the two above still stand.

### Bugs

**1. A gazelle gets no warning of a cheetah that came close while chasing another.**

Input: gazelle ann stands in her herd, head up. Cheetah bo, 75 m away, types `chase 5`, for the farthest gazelle that he sees. He types `stop` once he's within 35 m of ann, and comes to rest 5 m from her. After 13 beats he chases her.

Right answer: "cheetah #32 (bo) is creeping close", once his chase is over. She gets that when a cheetah walks up to 38 m, or comes out of its den there. SPEC.md, README.md and NOTES.md don't list the warnings, but a player who is warned of far cheetahs will take silence to mean that none is nearer.

What it did: it warned her of two cheetahs at 63 m, and never of the one beside her. This is all that she was told before the chase's gauge, less the leaps.

    cheetah #32 (bo) bursts after gazelle #5.
    cheetah #25 is watching, 63 m south. Strength 84%, peak 84%. You could leap 168 cm.
    cheetah #28 is watching, 63 m northeast. Strength 84%, peak 84%. You could leap 168 cm.
    gazelle #5 escaped: cheetah #32 (bo) gave up after 3.0 s. (track 1)
    RUN! cheetah #32 (bo) is after you. When it's on your heels, swerve: l or r.

She was caught in 1.4 s. In 12 more tries that left bo 1 to 19 m from her, she was never warned, though `look` had him "lying still".

**2. A cheetah isn't told of a leap that its prey makes in the beat when the chase begins.**

Input: cheetah bo has gazelle ann, #30, in sight. In one beat, she types `leap` and he types `chase 30`.

Right answer: a line with the leap's height, as he gets in the beat before or the beat after. README.md says that everyone who has a leap in sight learns its height, and this is the leap that should tell him whether to give up.

What it did: a bystander was told "#30 (ann) leaps 140 cm.", and bo got only this.

    You burst after gazelle #30 (ann)! Guess its swerve with l or r, or ease, or stop.
    C----------------G  84 m   85%  you 18 km/h

It did the same in 10 of 10 more tries, with leaps of up to 188 cm. The leap is in his `look`, if he thinks to type that in a chase.

### For the owner to decide

These may be deliberate, but each could hurt a player.
- **A cheetah can lie in wait in its den.** Bo walked into the herd and quit, so ann's `look` no longer had him. He then sent his `resume` line and `chase 31` together. She was told "creeping close, 2 m west", and in the next beat got "RUN!" along with the track of her catch, so she had no beat in which to swerve.
- **False starts soon cost a cheetah nothing but a miss in its score.** `chase 31` and `stop` in one beat, from 60 m, spend no strength, and no peak once that's down to 73%. Bo did it every 12 beats. Each time lifted ann's head, gave her an escape, and made her last track one of 0.0 s.
- **A track can say that a near thing wasn't one.** Ann swerved once, 28 m ahead. Later her gauge showed "2 m" and "ON YOUR HEELS!", and then bo gave up. The track ended "The cheetah wasn't close enough to strike." NOTES.md names this gap.
- **The news tells of a chase that the player never saw.** Cy came out of his den with both animals already out of sight, and was told of the catch when it came, far away. README.md says that news leaves out what you couldn't see.
- **An old gazelle can't score, and isn't told so.** After 2,160 beats, or 36 minutes, her prime is under 65%. At a prime of 59%, `fawn` still said "You need a peak of 65% for that.", and `again` said "You haven't been caught." She has to get herself caught.
- **Two orders in a beat can be answered backwards.** `chase 31` and then `stop` gave "You stop and rest." before "You burst after". `leap` and then `graze` gave "You're still in the air." before "You leap 146 cm."

### What I tried

All of it was on the built server, over TCP, and nothing else went wrong.
- 100,000 names, 75,000 of them cheetahs with a chase each. The next name was refused, and memory stayed under 170 MB. A restart took half a second, and then every cheetah's key worked and each of those tracks was as first drawn.
- An hour's silence, which ended two connections on time, and not a third that had spoken at the half hour.
- 274 starts from a folder saved with 95 chases under way, with the cheetahs coming back as the beats ran. None "gave up".
- 18,900 rows of `look`, whose leaps all had the height and age that the news had given, in columns that lined up.
- A tie in `best` among 37 names of mixed lengths, before and after a kill.
- Floods of `who`, `track` and `resume` among 190 players, which didn't slow the beat, and a player who stopped reading, who was dropped after a minute.
- README.md's advice to cut back to the side that the gauge names. That escaped 114 of 220 chases, and the other side escaped 90 of 279.

I didn't try a jump in the clock, or a machine that's short of memory.
