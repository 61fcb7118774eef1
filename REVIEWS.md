# Reviews

## 2027-01-07, of 43a7d75

### Bug: a crowd of listeners on a gale moor stalls every moor
- **Input.** Start the server with its defaults, where it may open 20,000 files and has the memory for them. It then takes 14,936 connections. Ann founds a moor, raises a `100mm` pipe on all 256 squares, and gives each lane 32 `G`s. Then 14,000 connections each type `visit ann` and `listen`, and read all that they're sent. None needs a name. On the common, one builder changes a square about once a second, and one player listens.
- **Right answer.** The builder is answered in about a second, and the listener gets every beat, as they do when the same crowd listens to a full common. The ticket for founded moors (3e2c7bb) says that "a full moor with a gale on every beat must be as safe to serve as the common is today", README.md gives two beats a second, and the crowd is within the number of connections that NOTES.md gives.
- **What it did.** Each of the builder's changes took 31 to 32 s, for as long as the crowd stayed (150 s). The listener on the common, who read promptly, heard nothing for up to 16 s at a time, and was told "* You fell behind, and missed 32 beats." No change was refused, and the server recovered once the crowd left.

| Listeners | Where | The builder's longest wait | The listener's longest silence |
|-|-|-|-|
| 14,000 | a full common | 1.1 s | 0.6 s |
| 7,000 | the gale moor | 1.1 s | 0.5 s |
| 10,000 | the gale moor | 4.0 s | 1.7 s |
| 14,000 | the gale moor | 32.4 s | 16.2 s |

That was over loopback on four cores, with the server using all of one. A slower machine should stall with fewer.

### For the owner to decide
README.md or NOTES.md gives the rule behind each of these, and each could hurt a player.
- **One stranger's pipe stops a transposition.** On the common, with bob's pipe at 2:1 and ann's at 2:9, neither may transpose lane 2. Nor may a keeper transpose a lane of their own moor that has a guest's pipe. The ticket says that anyone who may build there may.
- **A transposed ruin can be stuck in its new key.** In that lane, once ann has been away for a week, bob's `transpose 2 5` moves her pipe too. She comes back, and `transpose 2 -5` is refused to both of them, though going up and then down must bring the pipes back. She isn't told what happened, and each has to recut their own pipes by hand.
- **A keeper can transpose a guest's pipes** by dismissing the guest, transposing and inviting them back. The guest isn't told.
- **A date that was wrongly far ahead protects works until then.** A guest raised a pipe while the date was ten years ahead. With the date put right, and a month of the guest's absence, it still couldn't be removed. On the common there's no dismissal to undo that.

### What else was tried, with no bug found
- 30,000 random commands from four builders on five moors, across 11 kills, against a model written apart from the program. Every acceptance, refusal and score agreed, as did `why` on a beat. So did the names of the notes and overtones of every length, open and capped.
- 25 kills during 75,000 transpositions of a full lane, with a listener. No confirmed one was lost, and none was left or heard half done.
- Odd lines: capitals, signs, huge numbers, text that isn't ASCII, 256 and 257 bytes, and input after `quit` or a wrong key.
- Data written by the programs of a42a5b7 and 2a26463, a file size limit that stops saves, and a second server on the same folder, also through a link.
- Each data file cut short, emptied, altered or removed. The server kept every pipe or wouldn't start, except that a journal cut in half after a kill opens with what's left, and logs that. With the folder removed or replaced while in use, saves are refused, though one more was confirmed just after it was replaced.
- slow/every_moor.py, which passes.

### What's called proved
In a scratch copy, four slips were made at once, and all 139 claims were still proved: refusing every builder on the common, carrying out each `transpose` twice, refusing an `invite` after saving it, and printing the score's notes an octave above those of `why`. README.md is corrected to say where those proofs stop.
