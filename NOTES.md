# Notes

## Open questions about the spec
None.

## Rules that must always hold
1. Restoring a packed file gives me exactly my original file.
2. A copy is only written after its bytes have been compared, so a hash collision can't corrupt my file.
3. The index never takes more memory than I allowed, however large the file is, and the rest of the memory doesn't grow with FILE or BASE either.
4. A large repeat is found however far back its original is, even after the index has filled. In a column of a few long values, it may be left as copies of nearby bytes.
5. If the packed data is damaged or cut short, I'm told so, and get neither a wrong file nor a crash.
6. A run that fails or is killed leaves my files as they were, unless its output is already complete. If FILE then can't be deleted, I have both.
7. Unless I give `--read-once`, `pack` succeeds only if a second reading, of FILE and of any BASE, agrees with what it packed.
8. A new output gives its group and others no permission that the FILE or the BASE I named withholds. An unfinished output is never open to more people than the finished one.
9. Data packed against a base restores to exactly my file with that base, and is refused with a different one or none.
10. Neither command ever changes BASE.
11. FILE is only deleted once its packed file is complete and safely on disk, so a kill or a power cut never leaves me with neither.
12. Neither command ever deletes BASE, nor FILE without `--remove`, whatever they're called.
13. `pack --remove` never replaces a file.
14. FILE is only deleted while the BASE that it was packed against is still there and unchanged, short of a change in the last instant, however I named BASE.

## Other rules
- A copy is at least 512 bytes. Anything shorter is left for the compressor that follows.
- Packing fails if the size or modification time of FILE or BASE changes meanwhile, even with `--read-once`. What a failed pack has sent down a pipe has no checksum, so restoring it says that it's cut short. Nothing is sent until all of BASE has been read.
- The same bytes in FILE and BASE, with the same `--memory`, always give the same packed bytes, on any number of cores, and with or without `--read-once`.
- `--memory` counts in powers of 1,024, and has to be at least 64 bytes. A small file takes less than the limit.
- A run of a pattern of up to 4 KiB is found once it's about 75 KB long. A run of a longer pattern is nearly always found once it goes on after its first two patterns for 140 KB, or for ten times the spacing that `--verbose` prints if that's more. A shorter run may be left as it is.
- In a column of a few values, a repeat is copied from its original only from some way in, typically 35 KB and seldom over 400 KB, and further once the index has been thinned. If the values are over 4 KiB each, or nearly all the same, it may stay as copies of nearby bytes, which remove nearly as much.
- In records that differ only in cells of a few values, a repeat is likewise found from some way in. With the default memory, it adds under 1 MB, with a base or joined.
- The output may not be FILE or BASE, whether by its name, a link or a redirection. If it's both, the message says "base". The shell's `>` empties a file before the program starts, so `pack dump > dump` is refused too late to save it. `restore` also refuses an `--out` that's a symbolic link.
- Both commands refuse an `--out` that ends in a slash, or whose last part is `.` or `..`, with exit code 3 and the path as it was typed. With `--remove`, one that leads to a folder gives 2.
- Ctrl-C, SIGTERM and SIGHUP remove an unfinished output. A kill may leave a hidden temporary file beside it, which can be as large as the output.
- A temporary file's name is refused before anything else, even if no such file is there. That goes for each link on the way to FILE, BASE or `--out`, and for a file that `restore` reads as its standard input, but not for a folder that they're in.
- On a disk that ignores case, a file whose name ends in `.SAVING~` is refused too. If that's a new `--out`, it's written, but `--remove` then keeps FILE, with exit code 3.
- A FILE of `/dev/stdin` counts as the file that it leads to, so a new output takes its mode from that if it's a regular file.
- Where a new output's group isn't that of FILE, both its group and others get only what FILE gives both, so 604 gives 600. The same goes for BASE.
- If FILE or BASE has a POSIX access list, a new output is for its owner alone. Other kinds of list aren't looked at. A default list on the output's folder applies as it does to any new file: it takes the umask's place, and those that it names can get up to what the output's group may.
- A repeat that's too short to be sure of, such as a run under 75 KB, may be found with `--base` and missed in the two files joined, or the other way around.
- Data that needs no base restores with any valid `--base`. A BASE that's missing still gives exit code 3, one that isn't a regular file or is the output gives 2, and BASE narrows a new output's mode.
- If BASE changes during a restore and that spoils the file, it's exit code 3, with a message that BASE changed, unless it has been put back by the end. If the file comes out right, the restore succeeds.
- A copy may start in BASE and run on into FILE. Only the bytes that it reads from BASE count as "copied from it".
- Damage to the start of the data, where it says which base it needs, gives exit code 1 with any `--base` or none. If that part is whole, a wrong or missing base gives 4 before any later damage is seen.
- The checksum is of the file. So damage that only points a copy at other bytes that are the same isn't reported, and the file is restored exactly.
- The packed data only has a file's bytes, and not its name, permissions, times or holes.
- `--remove` is refused with exit code 2 if it would delete BASE, as when FILE is its own base, and the message has "base" in it. A BASE that's another hard link to FILE stays, so it's allowed.
- For `--remove`, `-o /dev/stdout` isn't a regular file, even if the shell has sent it to one. Nor is `/dev/fd/3` or anything else in /dev outside /dev/shm. It's exit code 2, or 3 if the stream is named through /proc or a link.
- Once it's packed, FILE stays if it or BASE has changed since it was opened, even just its mode or its links; if BASE has lost the name that I gave, or the one that that led to; or if the output's folder can't be synced, as when I may write it but not list it. Each counts as a FILE that can't be deleted, so it's exit code 3, and the packed file stays.
- With `--remove`, an `--out` that exists is the last thing to be refused, so a missing FILE or BASE still gives exit code 3. A link that leads to no file may be the output.
- While a `--remove` is packing, another run that writes the same output fails with exit code 3.
- With `--remove`, FILE also stays if `--out` leads to another file by the time of the deletion, or the packed file has been edited. That's exit code 3.
- `--remove` first syncs BASE, since the packed file is no use without it. The deletion itself isn't synced, so a power cut just after it may bring FILE back.
- `--remove` prints the summary before it deletes FILE, so a failure to delete comes after it. A signal that comes once the packed file has its name may leave both files.
- If the disk fails just as an output gets its name, that's exit code 3, the complete output may stay, and so does FILE.
