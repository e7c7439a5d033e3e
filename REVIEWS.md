# Reviews

## 2027-01-07, at 1eed01d

I found two bugs. Neither loses data or breaks a numbered rule in NOTES.md.

### Bugs

**1. A track says that the cheetah "cut the corner" when it overshot and ran wide.**

Input: `join ann gazelle`, type `fawn` to look weak, and wait to be chased. Type `l` once, when the gauge first shows 14 m or less.

Right answer: a last line that agrees with the picture, such as the program's own "It bought time, but the cheetah closed in again." The spec has the track show the swerve that decided the chase, and this line is where a player learns why they were caught.

What it did: here the cheetah missed, went round the outside of the turn, fell back, and made its catch 2.5 s after the swerve.

    Track 17: cheetah #28 caught gazelle #32 (di) after 4.0 s.
    ...
    +-- the swerve that decided it, 48 m across -----------------------------+
    |                                                           g            |
    |                                                         ..             |
    |                                                        .               |
    |                                                       .                |
    |                                                      .                 |
    |                                                     .          c       |
    |                                                    .       ####        |
    |                                                  ..      ##            |
    |                                               ...    ####              |
    |                                             ..    ###                  |
    |                                        =====######                     |
    |       C############!###########G=====S=                                |
    +------------------------------------------------------------------------+
    ...
    At 1.5 s the gazelle swerved left, 12 m ahead.
    The gazelle, at 38 km/h, turned 60 degrees on a radius of 13 m.
    The cheetah, at 83 km/h, turned 23 degrees on a radius of 61 m.
    It came too early, and the cheetah cut the corner.

Of 88 chases played that way, 55 ended with that line, and in 20 of those the close-up has the cheetah on the outside. Random play also gave it for a cheetah that "hardly turned", and made its catch 11.6 s after the swerve.

**2. On a busy plain, `chase N` goes after a different gazelle from the one that was picked.**

Input: have 70 players on a new plain, which makes 99 animals. Cheetah bo's `look` lists a player's gazelle as #94. In the next beat, that player types `quit`, and someone types `join newcomer gazelle`. Bo then types `chase 94`.

Right answer: "You can't see that one.", as on a quiet plain. Choosing a target by watching it is the cheetah's whole game, and bo is never told that the number has changed hands. The server takes 200 players.

What it did: "You burst after gazelle #94 (newcomer)!", from 87 m. Bo had never seen that animal, and calling a chase off counts as a miss.

### For the owner to decide

These may be deliberate, but each could hurt a player.
- **A bystander can read a strength during a chase.** Bo saw just "fleeing", while cy saw "fleeing at 72 km/h". That's the top speed at 67%, which is just what ann's gauge had. A second connection is enough. This is the open question in NOTES.md.
- **Leaving wipes out a bad leap, and shakes off a stalker.** Ann leapt 20 cm in bo's sight and quit, and his `chase` was refused. A few beats later she was back in the same spot, with a new number and "no leap seen".
- **`track` shows chases that the player couldn't see.** A gazelle with her head down can draw any recent chase, and so learn which cheetah has just spent itself. Rule 11 says that she sees nothing beyond 20 m.
- **A track's figures can look like an impossible turn.** The speed is from the start of the swerve, and the radius is over all of it, as the animal slows. In README.md's example, 75 km/h on 16 m would take 27 m/s², and a fresh gazelle has 24.
- **One address can shut others out.** With 200 connections that had only typed `help`, a caller from another address got "The savanna is full." Names are never freed, so at 300 an hour one address could also use them all up in two weeks.

### What I tried

All of it was on the built server, over TCP, and nothing else went wrong.
- Random games of 15 and 150 players, with about 3,600 tracks, 1,800 reconnections and 36 restarts, by signal and by kill. No beat failed, no track changed, no fawn skipped a mouthful, and no `look` had an animal out of sight or a leap older than 90 beats.
- Odd names, bytes and numbers, lines of 256 and 257 bytes, five orders in a beat, another's key, HTTP, and a 301st name.
- A restart in a chase, fourteen gazelles racing for a tie in `best`, 200 gazelles leaping in every beat, floods of blank lines, and five minutes' silence before sign-in.
- Data that was cut short, damaged, partly missing, behind a link or in use by another server, both older folders, and writes that fail for a while.

I didn't try an hour's silence, or 100,000 names.
