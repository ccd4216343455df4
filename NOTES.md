# Notes

## Open questions about the spec
None.

## Rules that must always hold
1. Restoring a packed file gives me exactly my original file. If it was packed against a base, that takes the same base, and it's refused with a different one or none.
2. A copy is only written after its bytes have been compared, so a hash collision can't corrupt my file.
3. The index never takes more memory than I allowed, however large the file is, and the rest of the memory doesn't grow with FILE or BASE either.
4. A large repeat is found however far back its original is, even after the index has filled. In a column of a few long values, it may be left as copies of nearby bytes.
5. If the packed data is damaged or cut short, I'm told so, and get neither a wrong file nor a crash.
6. A run that fails or is killed leaves my files as they were, unless its output is already complete.
7. Unless I give `--read-once`, `pack` succeeds only if a second reading, of FILE and of any BASE, agrees with what it packed.
8. A new output gives its group and others no permission that the FILE or the BASE I named withholds. An unfinished output is never open to more people than the finished one.
9. Neither command ever changes or deletes BASE, nor deletes FILE without `--remove`, whatever they're called. `pack --remove` never replaces a file.
10. FILE is only deleted once its packed file is complete and safely on disk, and while any BASE is still there and unchanged, short of a change in the last instant, however I named BASE. So a kill or a power cut never leaves me with neither file, and if FILE can't be deleted, I have both.

## Other rules
These are the ones that neither SPEC.md nor README.md gives.

### Packed data
- The same bytes in FILE and BASE, with the same `--memory`, always give the same packed bytes, on any number of cores, and with or without `--read-once`.
- A small file takes less memory than `--memory` allows.
- A copy is at least 512 bytes. It may start in BASE and run on into FILE, and only the bytes that it reads from BASE count as "copied from it".
- Nothing is sent until all of BASE has been read. What a failed pack has sent has no checksum, so restoring it says that it's cut short.
- Damage to the part that says which base is needed gives exit code 1, with any `--base` or none. If that part is whole, a wrong or missing base gives 4 before any later damage is seen.
- Damage that only points a copy at other bytes that are the same isn't reported, and the file is restored exactly.
- If a change to BASE spoils a restore and isn't put back, that's exit code 3, with a message that BASE changed. If the file comes out right, the restore succeeds.

### Which repeats are found
- A run of a pattern of up to 4 KiB is found once it's about 75 KB long. A run of a longer pattern is nearly always found once it goes on after its first two patterns for 140 KB, or for ten times the spacing that `--verbose` prints if that's more.
- In a column of a few values, a repeat is copied from its original only from some way in, typically 35 KB and seldom over 400 KB, and further once the index has been thinned. If the values are over 4 KiB each, or nearly all the same, it may stay as copies of nearby bytes. In records that differ only in such cells, a repeat adds under 1 MB with the default memory.
- A repeat that's too short to be sure of may be left as it is, or be found with `--base` and missed in the two files joined, or the other way around.

### Refusals
- A temporary file's name is refused before anything else, even if no such file is there. That goes for each link on the way to FILE, BASE or `--out`, and for a file that `restore` reads as its standard input, but not for a folder that they're in.
- On a disk that ignores case, `.SAVING~` counts as such a name too. A new `--out` that has it is written, but `--remove` then keeps FILE, with exit code 3.
- An output that's FILE or BASE is refused whether that's by its name, a link or a redirection. If it's both, the message says "base". `restore` also refuses an `--out` that's a symbolic link.
- An `--out` that ends in a slash, or whose last part is `.` or `..`, gives exit code 3 and the path as it was typed, unless `--remove` has refused it as a folder.

### Outputs
- Ctrl-C, SIGTERM and SIGHUP remove an unfinished output. If the disk fails just as an output gets its name, that's exit code 3, and the complete output may stay.
- For a new output's mode, a FILE of `/dev/stdin` counts as a link to its file.
- If FILE or BASE has a POSIX access list, a new output is for its owner alone. Other kinds of list aren't looked at. A default list on the output's folder takes the umask's place, and those that it names can get up to what the output's group may.

### `--remove`
- BASE may be another hard link to FILE, and `--out` may be a link that leads to no file.
- Anything in /dev outside /dev/shm is refused as `--out`, even a stream that the shell has sent to a file. A stream that's named through /proc or a link gives exit code 3 in place of 2.
- An `--out` that exists is the last thing to be refused, so a missing FILE or BASE still gives exit code 3.
- While it's packing, another run that writes the same output fails with exit code 3.
- A change to just the mode or the links of FILE or BASE keeps FILE, with exit code 3. So does a BASE that has lost the name that my path led to, an edit to the packed file, an `--out` that has come to lead to another file, and an output folder that I may write but not list.
- The summary is printed before FILE is deleted. A signal that comes once the packed file has its name may leave both files, and so may a power cut just after the deletion, which isn't synced.
