# Notes

## Rules that must always hold
Rules 1 to 6 hold on every moor, under any weather.

1. A pipe sounds when enough wind reaches it, and only then.
2. A capped pipe only ever sounds an odd multiple of its lowest frequency.
3. In the same wind and with the same cap, a longer pipe sounds lower.
4. A gust never gains strength by passing a tower or a shutter.
5. An unchanged moor plays exactly the same score each weather cycle.
6. When I ask why, I'm told about the note that the score really has.
7. Nobody else can change what I built while I've been active in the past week, by the server's date, unless it's on a moor from which I've been dismissed.
8. Nothing done on one moor changes what stands or sounds on another.
9. Only I and my present guests can change my moor, and only I can change its wind, its guests and my things there.
10. A crash loses no change that was confirmed.
11. A transposition happens whole or not at all, even across a crash, and no listener hears half of one.
12. Going up and then down by the same amount brings back every pipe that was cut to a note.
13. Whenever an order of mine is confirmed, I'm told what it replaced or removed, and on which moor.
14. Any reply to a `join` that may have taken a new name gives me its key.
15. A crowd elsewhere never stops me building or listening.

## Other rules

### Building
- A refused command changes nothing.
- `pipe` or `shutter` on your own square replaces what's there. A tower takes wind even when its pipe is silent.
- The line that says what an order replaced or removed begins with "Before". There's none for `cap`, `uncap` or `transpose`, for raising just what was there, or in the news.
- A change, to a square or to the wind, is heard from the next beat, as if it had always been there, even by gusts that are partway across. `why` explains the moor as it stands now.
- Other builders' shutters never stop a transposition. If a lane has both a note that would be out of range and someone else's protected pipe, the refusal names the note's square.
- A keeper can't invite themselves, a present guest or a name that nobody has, or dismiss someone who isn't a guest.

### Activity and ruins
- A builder is active when a `join`, an order to build, `transpose`, `found`, `gusts`, `invite` or `dismiss` of theirs is accepted, even if it changes nothing. Listening, visiting and being invited don't count. Their week runs from the latest date at which they were active, even if the server's clock has since been set back.
- A ruin goes on sounding, `moors` counts it, and `look` says who may remove it. It's still its builder's, and still a ruin, after it's transposed. It stops being one once its builder is both active in the past week and free to build on that moor.

### Names and keys
- A name is 1 to 16 letters, digits or dashes, and an address may ask for 60 new ones an hour. A key is 32 hex digits. It's shown once, and is never saved or logged.
- A `join` that isn't welcomed leaves the connection's name as it was. If a new name may or may not have been saved, the reply says so and gives the line to come back with. One that certainly wasn't saved shows no key.

### Listening
- All listeners, on all moors, share one beat, which starts again from 1 when the server does. One who falls more than a cycle behind is told so, and skips to the present.
- Listeners are told of their moor's last eight changes before each beat, and how many others there were. A lane's new gusts are one change, and so is a transposition. Invitations and dismissals aren't news.
- A listener who moves to another moor, by `visit` or `found`, loses any news that they were owed from the one that they left.

### Lines and replies
- Capitals make no difference, so `g` in a pattern is a gale, and blank lines are ignored. A refusal begins with `!`, and news with `*`.
- At the start of any line, any run of byte order marks (bytes 239 187 191) and telnet options (255, one of 251 to 254, and any byte but 10 or 13) is ignored, and isn't answered. They count toward the line's 256 bytes, and a line with nothing else is blank.
- Each reply is sent before the next line is carried out, even in a paste. So a builder's key goes out before anything is built under it.
- A pitch is named by the nearest note, and in full descriptions is called sharp or flat if it's 10 cents off or more.
- Alphabetical order puts dashes before digits, and digits before letters.

### Connections
- The connection is closed after a wrong key, a line of over 256 bytes, a first line that isn't a command, a line that's unfinished for five minutes, or half an hour of silence from a player who isn't listening. It's also closed once the client closes its sending side, even if it's listening, and a last line with no ending is dropped.
- Once a connection is too full to take more, it's reset if nothing is read for half an hour by a listener, or for a minute by anyone else.
- The server takes about 4,000 connections for each GB that it may use, if it can open that many files. Once it's full, a newcomer replaces someone who hasn't typed anything yet, or is told that the moor is crowded.
- Beside a crowd that listens or repeats a command, a player who types a line a second is answered within 3 s, and a prompt listener misses no beat and never waits 2 s for one. Those who type more than four lines a second may have to wait, though a listener still gets their beats meanwhile. README.md's limits say when these times are broken.
- On SIGTERM, idle players and listeners are told that the server is stopping, and it exits with 0. It exits with 2 for a bad option, 3 if its data is in use, 4 if that's damaged, and 1 for any other failure, such as a port that's taken.
