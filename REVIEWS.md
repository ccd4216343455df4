# Reviews

## 2027-01-07, of 3c5a809
Three bugs, all seen with the built program.

### Bugs, worst first
**1. A 102 MB repeat is missed in records that have a fixed heading and a few kinds of cell.** Save this as `gen.py`:

    import random, sys
    r = random.Random(int(sys.argv[1]))
    head = r.randbytes(500).hex() + "\n"
    cells = ['<td class="cell">Y</td>\n', '<td class="cell">N</td>\n']
    for _ in range(30000): print(head + "".join(r.choices(cells, k=100)), end="")

Then run:

    python3 gen.py 4 > mon; cp mon tue; cat mon mon > twice
    distant pack twice -o twice.drr -v
    distant pack tue --base mon -o tue.drr -v

- Right: the second half of `twice`, and nearly all of `tue`, become copies, by SPEC.md and rule 4. The stated exceptions don't apply: the values are 24 bytes long and evenly mixed, and the bytes aren't left as nearby copies. With seed 0, or without the headings, `tue.drr` is 50 bytes or less.
- Seen: only the headings are copied. `twice` leaves 139,731,454 bytes, which is double what `mon` leaves, and it's still double after zstd. `tue.drr` is 70,045,218 bytes, with 1,096 copied from an identical base. `--memory 2G` changes nothing. The data still restores exactly.
- Six of the seeds 0 to 19 do this. So do some headings of 700 to 2,500 bytes, and lines of `answer: agreed  ` and `answer: declined` in place of the cells.

**2. `--remove` deletes FILE after an edit to BASE that keeps its size and modification time.** Let `mon` be 300 MB of noise, and `tue` the same with 300 MB more. Run `distant pack tue --base mon -o p --remove`. Once the hidden output has reached its full size, and while it's being synced, overwrite four bytes of `mon` and put its time back, as `touch -r` does. That gave 0.3 s to do it in. With `--read-once`, the edit can come much earlier, such as when 10 MB have been written.
- Right: exit code 3, and `tue` stays. README.md and NOTES.md say so of a BASE that has changed, other than in the last instant. The same edit to `tue`, at the same moments, does give that.
- Seen: exit code 0, no message, and `tue` is gone. `restore p --base mon` gives exit code 4, so the file is lost.

**3. A FILE, BASE or output that has the name of a hidden temporary file is deleted without a word.** It takes naming such a file, as when salvaging what a kill has left, so it's rare. Each of these exits with 0:

| Command | Seen | Right |
|-|-|-|
| `pack .p.af63ed4c8602096f.saving~ -o p` | FILE is deleted, without `--remove` | FILE stays (rule 12) |
| `pack f --base .p.af63ed4c8602096f.saving~ -o p` | BASE is deleted, so `p` can't be restored | BASE stays (rule 10) |
| Kill a `restore … -o out`, and pack a file against the `.out.19f79b1921bbcfff.saving~` that it leaves. Restore that with the same base and `-o out` | BASE is deleted | BASE stays (rule 10) |
| `pack f -o .f.af63db4c8601ead9.saving~ --remove` | both `f` and the packed file are deleted | one of them stays (rule 11) |

### For the owner to decide
Each of these lost data with exit code 0.
- **Should `--remove` refuse an `--out` that exists?** After `pack a -o p --remove` and `pack b -o p --remove`, nothing is left of `a`. One slip in a script's loop would do it, and gzip refuses to overwrite.
- **Should `--remove` restore the packed data as a check before it deletes FILE?** README.md warns that an edit may be missed if it's undone between the readings, or with `--read-once`. I made both kinds through a memory mapping, which left FILE's times alone. FILE was deleted, and `restore` called the data damaged. The same happened when I emptied the hidden output in the middle of a pack.
- **Should it check that the packed file still has its name?** I deleted that during its folder's sync, which I had slowed to a second. FILE was deleted too.
- **Should it refuse a FILE that's open for writing?** An edit through a memory mapping, made after the second reading, went with FILE. The packed file has the older bytes.

### Also noticed
- After `ln f F`, `pack f --base F -o p --remove` is refused as deleting the base, even on a disk that tells the two names apart. NOTES.md allows another hard link. Nothing is lost.

### Tried, with nothing else found
- 4,528 generated files, with and without a base, at sizes around each block and stripe, and with 64 bytes to 64M of memory. Each was packed with `--remove`, restored, and then cut short or damaged in one bit.
- Distant repeats in 21 other kinds of data, such as bitmaps, counters, templates and near runs, with 64M and 64K of memory. None was slow.
- About 65 command lines: links to files and folders, `..` after a link, hard links, long names and ones that aren't UTF-8, closed and full streams, a limit on file size, and piping `pack` into `restore`. Also the mode and group of a replaced output, finished and unfinished.
- Signals while packing, reading BASE, restoring a long copy and waiting for input, and under `nohup`. A failure of each sync, syncs that take 65 s, and a full disk at the deletion, all injected with strace.
- FILE, BASE and the output's folder renamed, replaced, cut short or removed during a pack, and two packs at once.
- Not tried: a real power cut, a user other than root, and a round trip of over 700 MB.

## 2027-01-07, second review, of 49d9bcd
Two more bugs, both seen with the built program. Each needs BASE to be disturbed during a run, so they're rare. The code is the same as above, so those three are still open.

### Bugs, worst first
**1. `--remove` deletes FILE after BASE has been deleted or replaced, if BASE was given as an open descriptor.**

    head -c 300M /dev/urandom > mon; cat mon mon > tue
    distant pack tue --base /dev/stdin -o p --remove < mon &
    sleep 0.2; rm mon; wait $!

- Right: exit code 3, and `tue` stays. NOTES.md says so of a BASE that has "lost its name", and `--base mon` does that. test/original_is_removed.sh uses `--base /dev/stdin` with `--remove`, so it's allowed.
- Seen: exit code 0, no message, and `tue` is gone. All that's left is a `p` of 48 bytes, which nothing can restore.
- It's the same with `/dev/fd/3` and `/proc/self/fd/3`, and with `mv other mon` in place of the `rm`. This isn't the last instant that README.md warns of, since it happens early in the pack.

**2. `restore` calls good data damaged, if BASE is edited during the restore and put back before its end.** The pipe is only there to fix the timing.

    head -c 3M /dev/urandom > mon; cp mon saved
    { head -c 3M /dev/urandom; cat mon; head -c 3M /dev/urandom; } > tue
    distant pack tue --base mon -o p
    { head -c 1M p; printf XXXX | dd of=mon conv=notrunc status=none
      tail -c +1048577 p | head -c 4M; cp saved mon
      tail -c +5242881 p; } | distant restore --base mon -o back

- Right: exit code 3, and a message that BASE changed. That's the rule in NOTES.md for a change that spoils the file, and TICKET.md confirms it. These are ordinary writes, which move BASE's modification time. An edit that isn't put back does give 3.
- Seen: exit code 1, and "it's damaged: the checksum doesn't match". No wrong file is written, and a second try restores `p` exactly. But the user has been told that what may be their only copy is ruined.

### For the owner to decide
The last three are gaps that README.md or NOTES.md names.
- **Should `--remove` refuse an output or a BASE that's only in memory?** With either in /dev/shm, FILE was deleted, with exit code 0. A restart would then lose it, though rule 11 says "safely on disk". NOTES.md allows /dev/shm, and many systems keep /tmp in memory too.
- **Should `restore` keep holes, or `--remove` warn of them?** A sparse image of 3 GB that took 4 KB of disk was packed with `--remove`, and came back taking 3 GB. A larger one might not fit on the disk that it came from.
- **Should `restore` have a size limit, or check the free space first?** 19 bytes that state a size of 1 TiB had written 3.4 GB when I stopped them after two seconds.
- **Should an output that replaces a file be narrowed as a new one is?** A FILE of mode 600, packed over an old output of 644, left its contents readable by all. So did restoring it from a pipe, as README.md's second example does.

### Tried, with nothing else found
- A round trip of 9.6 GB against a base of 5.5 GB, with `--remove`. It took 23 s and 75 MB to pack, and 11 s to restore. A SIGTERM during a restore's last sync left nothing behind, and nor did signals during a sync that was slowed to 9 s.
- A tar of 1.3 GB of real programs and documents. It restored exactly, packed to the same bytes on one to four cores, and was one copy of itself with as little as 64K of memory.
- 1,087 generated layouts of records, with constants, padding, counters, cycles and skewed values, each against a base 20 MB back, with 64M and 64K. One missed its repeat. It has a fixed heading and cells of two values, like the first review's bug 1.
- 765 runs of a page that's blank but for one byte, and sparse files with gaps of 2 to 130 KB. Of 3,628 repeats of ten times the spacing, at ten fullnesses of the index, three were missed.
- 2,836 runs in which strace failed one kind of file call, once or always. None lost FILE, gave a wrong output or widened a mode. Some left a hidden temporary file.
- Pipes and named pipes that stall or open 200 s late, a pause of 130 s by SIGSTOP, non-blocking pipes, sockets, input that comes a byte at a time, and streams that are appended to or partly read.
- Replacing an output that has an access list, another owner or a set-ID bit, also while it's unfinished. Paths with `/./` or through /dev/fd, and folders and link targets that aren't UTF-8.
- Not tried: a real power cut, a user other than root, and a network or FAT disk.
