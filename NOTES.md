# Notes

## Open questions
- **Is there one moor, or one for each builder?** The brief says "a moor", and towers that steal wind only matter if it's shared, so there's one. A spiteful builder can therefore stand a shut shutter at the head of every lane. The game shows who did it, but has no moderator.
- **Who may change what?** The brief doesn't say. A pipe or a shutter belongs to its builder, and anyone may listen.

## Rules that must always hold
1. A pipe sounds when enough wind reaches it, and only then.
2. A capped pipe only ever sounds an odd multiple of its lowest frequency.
3. In the same wind, a longer pipe sounds lower.
4. A gust never gains strength by passing a tower or a shutter.
5. An unchanged moor plays exactly the same score each weather cycle.
6. When I ask why, I'm told about the note that the score really has.
7. Nobody else can change what I built while I'm still playing, and a crash doesn't lose it.
