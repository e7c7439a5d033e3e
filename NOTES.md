# Notes

## Open questions
- SPEC.md doesn't say how close "the same place" is. Here it's within a paw's reach, 1.5 m.
- It doesn't say how a player proves who they are. A plain client has no encryption, so players get
  a random key and never send a password. A lost key can't be replaced.

## What must always hold
1. Nobody leaps higher than their condition and speed allow, and every leap is paid for.
2. Nobody turns more sharply than their condition and speed allow. Faster means wider.
3. I'm only caught if the cheetah and I are in the same place at the same moment.
4. Nobody else can see my strength. A computer-run hunter picks only from what it has seen.
5. No chase lasts long, and each one ends with a drawn track.
6. My condition carries over. Leaving, coming back or a restart neither rests me nor saves me from
   a chase.
7. Only I can play my animal.
