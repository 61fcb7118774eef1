# Reviews

## 2027-01-07, of 43a7d75

### Bug: a crowd of listeners on a gale moor stalls every moor
- **Input.** Start the server with its defaults, where it may open 20,000 files and has the memory for them. It then takes 14,936 connections. Ann founds a moor, raises a `100mm` pipe on all 256 squares, and gives each lane 32 `G`s. Then 14,000 connections each type `visit ann` and `listen`, and read all that they're sent. None needs a name. On the common, one builder changes a square about once a second, and one player listens.
- **Right answer.** The builder is answered in about a second, and the listener gets every beat, as they do when the same crowd listens to a full common. The ticket for founded moors (3e2c7bb) says that "a full moor with a gale on every beat must be as safe to serve as the common is today", README.md gives two beats a second, and the crowd is within the number of connections that NOTES.md gives.
- **What it did.** Each of the builder's changes took 31 to 32 s, for as long as the crowd stayed (150 s). The listener on the common, who read promptly, heard nothing for up to 16 s at a time, and was told "* You fell behind, and missed 32 beats." No change was refused, and the server recovered once the crowd left.

| Listeners | Where | The builder's longest wait | The listener's longest silence |
|-|-|-|-|
| 14,000 | a full common | 1.1 s | 0.6 s |
| 7,000 | the gale moor | 1.1 s | 0.5 s |
| 10,000 | the gale moor | 4.0 s | 1.7 s |
| 14,000 | the gale moor | 32.4 s | 16.2 s |

That was over loopback on four cores, with the server using all of one. A slower machine should stall with fewer.

### For the owner to decide
README.md or NOTES.md gives the rule behind each of these, and each could hurt a player.
- **One stranger's pipe stops a transposition.** On the common, with bob's pipe at 2:1 and ann's at 2:9, neither may transpose lane 2. Nor may a keeper transpose a lane of their own moor that has a guest's pipe. The ticket says that anyone who may build there may.
- **A transposed ruin can be stuck in its new key.** In that lane, once ann has been away for a week, bob's `transpose 2 5` moves her pipe too. She comes back, and `transpose 2 -5` is refused to both of them, though going up and then down must bring the pipes back. She isn't told what happened, and each has to recut their own pipes by hand.
- **A keeper can transpose a guest's pipes** by dismissing the guest, transposing and inviting them back. The guest isn't told.
- **A date that was wrongly far ahead protects works until then.** A guest raised a pipe while the date was ten years ahead. With the date put right, and a month of the guest's absence, it still couldn't be removed. On the common there's no dismissal to undo that.

### What else was tried, with no bug found
- 30,000 random commands from four builders on five moors, across 11 kills, against a model written apart from the program. Every acceptance, refusal and score agreed, as did `why` on a beat. So did the names of the notes and overtones of every length, open and capped.
- 25 kills during 75,000 transpositions of a full lane, with a listener. No confirmed one was lost, and none was left or heard half done.
- Odd lines: capitals, signs, huge numbers, text that isn't ASCII, 256 and 257 bytes, and input after `quit` or a wrong key.
- Data written by the programs of a42a5b7 and 2a26463, a file size limit that stops saves, and a second server on the same folder, also through a link.
- Each data file cut short, emptied, altered or removed. The server kept every pipe or wouldn't start, except that a journal cut in half after a kill opens with what's left, and logs that. With the folder removed or replaced while in use, saves are refused, though one more was confirmed just after it was replaced.
- slow/every_moor.py, which passes.

### What's called proved
In a scratch copy, four slips were made at once, and all 139 claims were still proved: refusing every builder on the common, carrying out each `transpose` twice, refusing an `invite` after saving it, and printing the score's notes an octave above those of `why`. README.md is corrected to say where those proofs stop.

## 2027-01-08, of 42bca60

No new bug was found. The code is as it was in the review above, so that review's bug is still open.

### More on the open bug
A crowd that types stalls the server too, even on the common, so a cure should be tried against that as well. With 14,000 connections each repeating one command, a builder's longest wait was as follows. Each is one run of 25 s, on a machine that had other work.

| The crowd types | Where | The builder's longest wait |
|-|-|-|
| `score` | the gale moor | 25.8 s |
| `score` | the common | 15.6 s |
| `look 1` | the gale moor | 13.1 s |
| `gusts` | the gale moor | 8.8 s |

A listener heard nothing for up to 3.9 s, but missed no beat, and no change was refused. With 2,000 connections the longest wait was 2.2 s, and with 300 it was 0.2 s.

### For the owner to decide
The first two differ from NOTES.md. They aren't counted as bugs, because they're the server library's way of holding off slow callers.
- **A listener who pauses for long can be cut off without a word.** On the gale moor, one who read nothing for ten minutes then got some 80 beats and a reset connection. NOTES.md says that they're told that they fell behind and skip to the present, and doesn't list this among the reasons to close. Two minutes there lost nothing, and nor did 20 on an empty common.
- **The five minutes are for a whole line, and not for a silence.** A client sent `l`, `o`, `o` and `k` at 0, 100, 200 and 290 s. Ten seconds later it was closed with "! You've been quiet for a long time. Goodbye." That only touches a client that sends each key as it's typed.
- **A failing disk can use up a name without giving its key.** With syncs and truncation made to fail, `join ann` got "! That may or may not have been saved. Check before you try again." and no key. After a kill and a restart, it got "! That name is taken." Names are never freed, so nobody can ever be ann.
- **A keeper who comes back can overwrite their pipes on the common.** They join with their key, and paste README.md's "A moor of your own" again. `found` and `gusts` are refused, which leaves them on the common, and the `pipe` lines then replace their own works there. Each step keeps to the rules, but the replies don't say which moor changed or what stood there, and there's no undo.
- **A client that opens with telnet's option bytes, or a byte order mark, is turned away,** as its first line isn't a command. README.md suggests telnet. The bytes were sent by hand, and no real telnet was tried.

### What else was tried, with no bug found
- 10,000 random changes to a moor's works and wind, against a model written apart from the program. The songs in each reply, the "Downwind" lines, the map, the songs in `look LANE`, and the gusts and shelters in `why SQUARE` all agreed.
- Writes and syncs made to fail or lag in 13 ways under four builders, and 24 kills during such faults under 16. Every confirmed change was kept, none that was told "nothing has changed" appeared, and saving began again once the fault ended. The faults were injected, and a disk that's really full wasn't tried.
- 100,200 joins and then 1,800 `found`s at once, 600 of them repeats. They gave just 100,000 names and 1,000 moors.
- With all those moors full and 100 keepers building, 20 kills while the journal was being rewritten, and 11 SIGTERMs. No confirmed change was lost, and each start took at most about 0.2 s.
- 1,000 full moors in 32 MB. In 16 MB, which the server logs as too small, it resets connections from about 750 moors on, and a restart opens the data.
- Going back to the programs of a42a5b7 and 2a26463 with today's data. They either work or exit with 4, and today's program then still has everything.
- Half an hour of real time. A silent player was closed at 1,800 s, a listener's beat didn't drift, and one who then typed `hush` stayed connected. With the server frozen for 5 to 40 s, listeners got every beat, or the right count of those missed.
- Notes such as `Cb4` and `E#1`, a paste of 40,000 lines, and IPv6.
