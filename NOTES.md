# Notes

## Open questions about the spec
- **Should a group that FILE shuts out stay shut out of the output?** Mode 604 lets everyone read but FILE's group. An output in another group is 604 too, as the rule says, and there the members of FILE's group count as others. Giving others only what FILE gives both classes would close that.
- **How should access lists count?** With a POSIX access list, FILE's mode no longer says who is kept out, so its new output is for its owner alone. Other kinds of list aren't looked at. A default list on the output's folder applies as it does to any new file: it takes the umask's place, and those that it names can get up to what the output's group may.

## Rules that must always hold
1. Restoring a packed file gives me exactly my original file.
2. A copy is only written after its bytes have been compared, so a hash collision can't corrupt my file.
3. The index never takes more memory than I allowed, however large the file is, and the rest of the memory doesn't grow with the file either.
4. A large repeat is found however far back its original is, even after the index has filled. In a column of a few long values, it may be left as copies of nearby bytes.
5. If the packed data is damaged or cut short, I'm told so, and get neither a wrong file nor a crash.
6. A run that fails or is killed leaves my files as they were.
7. Unless I give `--read-once`, `pack` succeeds only if a second reading agrees with what it packed.
8. A new output gives its group and others no permission that the FILE I named withholds. An unfinished output is never open to more people than the finished one.

## Other rules
- A copy is at least 512 bytes. Anything shorter is left for the compressor that follows.
- Packing fails if the input's size or modification time changes meanwhile, even with `--read-once`. What a failed pack has sent down a pipe has no checksum, so restoring it says that it's cut short.
- The same file and `--memory` always give the same packed bytes, on any number of cores, and with or without `--read-once`.
- `--memory` counts in powers of 1,024, and has to be at least 64 bytes. A small file takes less than the limit.
- A run of a pattern of up to 4 KiB is found once it's about 75 KB long. A run of a longer pattern is nearly always found once it goes on after its first two patterns for 140 KB, or for ten times the spacing that `--verbose` prints if that's more. A shorter run may be left as it is.
- In a column of a few values, a repeat is copied from its original only from some way in, typically 35 KB and seldom over 400 KB, and further once the index has been thinned. If the values are over 4 KiB each, or nearly all the same, it may stay as copies of nearby bytes, which remove nearly as much.
- The output may not be the input, whether by its name, a link or a redirection. The shell's `>` empties a file before the program starts, so `pack dump > dump` is refused too late to save it. `restore` also refuses an `--out` that's a symbolic link.
- Both commands refuse an `--out` that ends in a slash, or whose last part is `.` or `..`, with exit code 3 and the path as it was typed.
- Ctrl-C, SIGTERM and SIGHUP remove an unfinished output. A kill may leave a hidden temporary file beside it, which can be as large as the output.
- A FILE of `/dev/stdin` counts as the file that it leads to, so a new output takes its mode from that if it's a regular file.
- The packed data only has a file's bytes, and not its name, permissions, times or holes.
