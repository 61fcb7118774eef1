# Notes

## Open questions
- **Is there one moor, or one for each builder?** The brief says "a moor", and towers that steal wind only matter if it's shared, so there's one. A spiteful builder can therefore stand a shut shutter at the head of every lane. The game shows who did it, but has no moderator.
- **Who may change what?** The brief doesn't say. A pipe or a shutter belongs to its builder until they've been away for a week, and anyone may listen. Names cost nothing, so one person with eight of them can fill the moor in under a second, and keep it by joining once a week. The alternatives are names by invitation, or a command for a moderator.
- **Should a builder's week go by the server's date?** It does, so a wrong date breaks rule 7 in real time. While the date is a week ahead, anyone may remove everything. Works built under a date that's a week behind can be ruins as soon as it's put right. And after a week's outage the whole moor is ruins. The alternative is to count only the time for which the server has run, which changes what's saved, and lets works outlast their week by any downtime.
- **Should a name ever be freed?** None is, so once 100,000 are taken no newcomer can build again. One address could do that in 70 days, and 1,700 in a minute. A name is also lost if its key never arrives. The alternative is to free a name that has nothing standing after a long absence, and then somebody else could take it.
- **Will players connect over a network that they don't trust?** The brief asks for a plain client, so keys aren't encrypted, and a stolen key can't be changed. The alternatives are TLS, which plain `nc` and telnet can't speak, and a command that replaces a key.

## Rules that must always hold
1. A pipe sounds when enough wind reaches it, and only then.
2. A capped pipe only ever sounds an odd multiple of its lowest frequency.
3. In the same wind and with the same cap, a longer pipe sounds lower.
4. A gust never gains strength by passing a tower or a shutter.
5. An unchanged moor plays exactly the same score each weather cycle.
6. When I ask why, I'm told about the note that the score really has.
7. Nobody else can change what I built while I've joined or built in the past week, by the server's date, and a crash doesn't lose it.

## Other rules
- A change is heard from the next beat, as if it had always been there, even by gusts that are partway across. `why` explains the moor as it stands now.
- `pipe` or `shutter` on your own square replaces what's there. A tower takes wind even when its pipe is silent.
- A pitch is named by the nearest note, and in full descriptions is called sharp or flat if it's 10 cents off or more.
- All listeners share one beat, which starts again from 1 when the server does. One who falls more than a cycle behind is told so, and skips to the present.
- Listeners are told of the last eight changes before each beat, and how many others there were.
- Only joining and building keep a builder's works from ruin. Listening doesn't, and time that the server is down counts. A ruin goes on sounding, and stops being one if its builder comes back.
- A builder's week runs from the latest date at which they were active, even if the server's clock has since been set back. So a date that was wrongly far ahead protects their works until a week after it.
- A name is 1 to 16 letters, digits or dashes, and is never freed. Its key is shown once, and can't be recovered. An address may ask for 60 new names an hour, and there's room for 100,000.
- Each reply is sent before the next line is carried out, even in a paste. So a builder's key goes out before anything is built under it.
- Capitals make no difference, and blank lines are ignored. A refusal begins with `!`, and news with `*`.
- The connection is closed after a wrong key, a line of over 256 bytes, a first line that isn't a command, five minutes of silence partway through a line, or half an hour of silence from a player who isn't listening. It's also closed once the client closes its sending side, even if it's listening, and a last line with no ending is dropped.
- The server takes about 4,000 connections for each GB that it may use, if it can open that many files. Once it's full, a newcomer replaces someone who hasn't typed anything yet, or is told that the moor is crowded.
