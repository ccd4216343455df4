# distant

`distant` makes a large file smaller by removing its big repeats, even when they're gigabytes apart, and it does that in a fixed amount of memory. An ordinary compressor only remembers the last few megabytes, so it misses such repeats. You run `distant pack` before the compressor, and `distant restore` gives you back exactly the original file.

## Try it
Build the program with `stet build -o distant`. These lines then make a file whose first 10 MB come again 100 MB later, pack it, restore it and compare the two:

```sh
head -c 10000000 /dev/urandom > part
head -c 100000000 /dev/urandom > filler
cat part filler part > sample
./distant pack sample -o sample.drr --verbose
./distant restore sample.drr -o restored
cmp sample restored && echo "The two files are the same."
rm part filler sample sample.drr restored
```

They print this:

```text
read    120,000,000 bytes
copied  10,000,000 bytes, in 1 copy
left    110,000,000 bytes
index   7,500,032 bytes, with a landmark about every 512 bytes
The two files are the same.
```

The summary says that the repeat became one *copy*, which takes a few bytes in the packed file, and that the rest was left as it was. The *index* is the memory in which `pack` keeps *landmarks*, the places that it may recognize later.

It's proved that a successful restore of what `pack` produced gives the original bytes, and that a copy is only made of bytes that really are the same, as long as no file changes while it's read and the disk works. It's also proved that the index keeps to its limit. That the repeats are found, and that your files survive a crash, is only tested. [What's proved](#whats-proved) and [What's only tested or checked](#whats-only-tested-or-checked) give the details and the conditions.

## Packing and restoring your own files
Below, FILE is the file that you give a command, and `--out`, or `-o`, names its output. Without `--out`, `pack` writes to standard output, and without a FILE, `restore` reads standard input. So you can put a compressor after the one and before the other:

    ./distant pack FILE | zstd > packed.zst
    zstd -dc packed.zst | ./distant restore -o restored

The original and the restored file have to be regular files, since both are reread. A file named by `--out` is only replaced when the new one is complete. The packed data has only the file's bytes, and not its name, permissions, times or holes.

| Option of `pack` | What it does |
|-|-|
| `--memory SIZE`, `-m` | It limits the index, to 64M by default and 64 bytes at the least. Sizes such as `500K` and `2G` count in powers of 1,024. The rest of the program takes about 8 MB more. |
| `--verbose`, `-v` | It prints the summary to standard error. |
| `--base BASE` | It also copies from an earlier file, which `restore` then needs too. |
| `--remove` | It deletes FILE once the packed file is safely on disk. |
| `--read-once` | It skips the second reading, which checks that FILE and BASE haven't changed. Use it only for files that you know are at rest. |

| Exit code | What it means |
|-|-|
| 1 | The packed data is damaged. |
| 2 | The command line is wrong, or names a file that the command refuses. |
| 3 | A file can't be read, written or deleted, or has changed meanwhile. |
| 4 | The data needs a base that wasn't given. |

### Packing against last night's file
With `--base BASE`, copies may also come from anywhere in BASE. They're found as well as if the two files were joined, but the packed data stands for FILE alone. If you have a dump from Monday and one from Tuesday, you would write:

    ./distant pack tuesday.sql --base monday.sql -o tuesday.drr
    ./distant restore tuesday.drr --base monday.sql -o tuesday.sql

**If you lose BASE, or change a byte of it, you lose the file.** The packed data doesn't have the bytes that it copies. If each night is packed against the one before, you need the first file and every night's data since, and restore them in order. Packing a whole week against Monday's file keeps the nights independent of each other.

### Removing the original
With `--remove`, `pack` deletes FILE once the packed file is complete, has its name and is synced to the disk, along with any BASE. So a kill or a power cut leaves you with FILE, the packed file or both. It needs an `--out`, and never replaces a file.

    ./distant pack tuesday.sql --base monday.sql -o tuesday.drr --remove

## What could still cost you a file
Besides losing BASE, these apply to any run:

- **A file that's being written.** Don't pack one, such as a live database. `pack` fails if the size or the modification time of FILE or BASE changes, or if a second reading has another checksum than the first. But an edit that's undone again between the readings may be missed, and can spoil the packed data. With `--read-once`, so can any edit that keeps the size and the time.
- **The shell's `>`.** The output may not be FILE or BASE, but the shell empties a file before the program can refuse. So `pack dump > dump` loses the dump.
- **A name like a temporary file's.** A file called `.NAME.….saving~` can be taken for what a killed run has left, and deleted when NAME is next written or removed.
- **Packed data from a stranger.** `restore` has no size limit, and trusts the size that the data states. So a few bytes can fill your disk.

These apply to `--remove`:

- **A change in the last instant.** FILE and BASE are checked just before the deletion, and a change after that is missed.
- **An edit that leaves no trace in a file's times.** That last check goes by each file's identity, size, modification time and time of change. It can miss a write through a memory mapping, one within a tick of the disk's clock, or a backdated one on a disk such as FAT. The second reading catches such an edit only if it comes before that and isn't undone, and `--read-once` skips it. The edit is then lost with FILE, or the packed file won't restore. `pack` doesn't check whether another program has FILE or BASE open for writing.
- **A packed file that's disturbed.** It isn't restored as a check. FILE still goes if another program has spoiled the hidden output during the pack, or has deleted or moved the packed file once it had its name.
- **An output or a BASE that's only in memory,** as in /dev/shm, and in /tmp on many systems. FILE is deleted, and a restart loses the rest.
- **A sparse FILE.** Holes aren't kept, so it's restored at its full size, and may not fit on the disk that it came from.
- **A FILE that's the base of other packed files.** `pack` can't tell that they need it. They can't be restored until it is, and nor can it be tomorrow's BASE.
- **A disk with neither hard links nor a rename that refuses a taken name,** such as some shared folders. There, a file that takes the name of `--out` in the instant before the packed file does is replaced.

## The fine print
### Temporary files
Until it's complete, an output has a hidden name like `.NAME.….saving~`. A kill can leave such a file, which can be as large as the output, and it's deleted when NAME is next written or removed. So both commands refuse a FILE, BASE or `--out` that has, or leads to, a name that starts with a dot and ends in `.saving~`, with exit code 2. Rename it first.

### Who may read an output
A new `--out` file may be read and written by its owner, and gives its group and others only the read and write permissions that FILE gives them, all less the umask. If its group isn't FILE's, both that group and others get only what FILE gives both its group and others. If FILE is a link, the file that it leads to counts. With `--base`, BASE limits the output in the same way, so it gets only what both allow.

An output that replaces a file keeps that file's mode. When `restore` reads standard input, or a FILE that isn't a regular file, only BASE counts, and without one a new output has the usual mode. So does any file that the shell's `>` makes.

### More about `--base`
- BASE has to be a regular file or a link to one, so it can't be compressed or come down a pipe. It may be any size, empty, or FILE itself.
- One `--memory` covers both files, so the shortest repeat that's nearly certain to be found goes by their combined size. The rest of the memory grows with neither.
- `--verbose` adds a line with BASE's size and the bytes that were copied straight from it.
- The data records BASE's size and XXH64, but not its name. `restore` first reads all of BASE, even if nothing was copied from it. If it's another file, or there's no `--base`, the message gives the size and the XXH64 to look for, as `xxhsum` prints it. That tells files apart, unless one was crafted to match.
- If BASE changes during a restore, you get either the right file or a failure. If it's edited and put back before the end, good data may be reported as damaged, with exit code 1. A second try settles it.
- Data that needs no base restores whatever BASE holds, though BASE still has to be a readable, regular file. Data that needs one can't be read by versions from before `--base`.

### More about `--remove`
- Only the name that you gave goes, so other hard links stay. The packed bytes, their mode and the summary are as usual.
- It's refused with exit code 2, before anything is written, if there's no `--out`, if that leads to a folder, a device, a pipe or a stream such as `/dev/stdout`, if FILE is a symbolic link, if deleting FILE would delete BASE, or if `--out` is or leads to a file that exists, even an empty one.
- If packing fails or is interrupted, FILE stays. If a file takes the name of `--out` meanwhile, it and FILE both stay, and the exit code is 3.
- If FILE can't be deleted, you keep both it and the new packed file, and the exit code is 3. The same goes if another file has taken its name, if it or BASE has changed, if BASE has been moved, replaced or deleted, however you named it, or if the output's folder can't be synced.

## How it works
A rolling hash picks a landmark about every 600 bytes, and the index remembers where each was last seen, in 8 bytes. When one recurs, the earlier place is reread and the match is extended both ways. When the index is nearly full, it halves the share of landmarks that it admits and drops the entries that no longer qualify, so it covers the start of the file as well as the end. Where the data has so little variety that landmarks are scarce, such as a column with two values, a slower hash over 4 KiB picks more of them. Where the same few landmarks keep recurring, as in records with a fixed heading, a series of 64 along with all the bytes between them still tells places apart, so the index also remembers one such series in 16. Long runs of a short pattern are copied too. A base is searched for landmarks first, as if it were the start of the file. The format is described at the top of src/packed.stet.

A repeat is found if it contains a remembered landmark, which is nearly certain once it's ten times the spacing that `--verbose` prints. With the default memory, that's about 5 KB in a file of up to 4 GB, and 40 KB in one of 30 GB. In data with very little variety, a repeat may have to be some 100 times longer, and its start may be left, or become short copies of nearby bytes.

## Speed and memory
These were measured on four cores, with the default memory. The second reading adds about a fifth to the time of a plain pack, and more on a slow disk.

| File | Removed | Pack | Pack with `--read-once` | Restore |
|-|-|-|-|-|
| 2.1 GB of noise, twice, from the page cache | 2.1 GB, in one copy | 7 s, 74 MB | 6 s, 74 MB | 4 s, 3 MB |
| 26 GB, with repeats of 2.1 GB and 1 MB that are over 20 GB from their originals | both, in two copies | 58 s, 74 MB | 48 s, 74 MB | 33 s, 4 MB |

These were packed with `--base`:

| FILE and BASE | Packed | Pack | Pack with `--read-once` | Restore |
|-|-|-|-|-|
| Two dumps of 897 MB, with one row in 1,000 changed, from the page cache | 709 KB, or 384 KB after zstd. Without the base, that's 358 MB | 1.2 s, 73 MB | 0.8 s, 73 MB | 0.5 to 1.2 s, 4 MB |
| 13 GB of noise, and its quarters in another order | 83 bytes | 32 s, 74 MB | 21 s, 74 MB | 37 s, 4 MB |

## What's proved
The format is stated once for the proofs, as `is_packed` in src/packed_spec.stet. The proofs rely on the claims of Stet's own libraries, including its XXH64. They don't show that a run finishes.

- **The round trip.** If `pack` succeeds, what it sent is a packed form of your file: a header, pieces that cover the file once and in order, and its checksum. Given that data and the right base, if it needs one, `restore` never reports damage or a wrong base. If it succeeds, it has written exactly your file. This holds as long as no input changes while it's read, and the disk gives back what `restore` wrote.
- **A wrong base.** If data needs a base, and you give none or one of another size or XXH64, `restore` fails before it has restored a byte. It doesn't call the data damaged.
- **Keeping FILE and BASE.** Neither command writes to `--out` until it has checked that it isn't the FILE or the BASE that you named. Without `--remove`, neither deletes anything but a hidden temporary file.
- **Removing FILE.** `--remove` deletes one file at most, and only after packing has succeeded and both the output and its folder have been synced to the disk. It first checks that the file has the identity, size and times that were read from FILE, and after that sync, that the path you gave for BASE still leads to a file with those that were read from BASE. It doesn't read the packed file back, so whether that restores rests on the round trip, and on no input having changed.
- **Replacing nothing.** With `--remove`, the output is only saved in a way that asks the system to refuse a name that's taken.
- **Copies.** Every copy that `pack` writes is of bytes that really are the same at both places, whatever the hashes say, as long as the file and its base don't change meanwhile.
- **The second reading.** Unless you give `--read-once`, `pack` reads the whole file and any base again after it has sent its last piece. It only sends the checksum, and only succeeds, if each has the same XXH64 as before.
- **Memory.** A run makes one index at most, with the limit that `--memory` was read as. Its table is never larger than that, at any file size, and remembering or thinning landmarks allocates nothing. None of the buffers that `pack` reads the files into holds more than 4 MiB and 8 KiB.
- **Modes.** The mode that's worked out for a new output gives its group and others no permission that the mode of a regular FILE or BASE withholds from them.
- **Damage.** No packed data can make the decoder panic. It only succeeds if the data ends with the XXH64 of the bytes that it wrote, and those are as many as the header says. A restored file gets its name only after that.

The proofs don't cover the hidden temporary files, which Stet's libraries manage. That your FILE, BASE or output is never taken for one is only tested: with the names that a killed save really leaves, through links and streams, and on a disk that ignores case.

## What's only tested or checked
- **The ends of the round trip.** Opening the files that you name, and passing what `pack` sends on to its output, are only tested. So is that a good file doesn't make `pack` fail, or either command report a disk error. The whole trip is tested on generated files and dumps, on a real hash collision, and on a 4.5 GB file.
- **Finding repeats** is only tested: on noise, on runs, on columns of a few values, and on two versions of a dump in five layouts, with rows edited, inserted and removed. Each of those is also tried with an index that's far too small. Records with fixed headings are tried in generated layouts, and at 102 MB. Against a base, generated dumps are tested to leave no more than they do when they're joined to it.
- **Refusals.** Their messages, and which one you get when a command line has several faults, are only tested.
- **Refusing damage.** That damaged or truncated data is refused is tested at every bit and every length of a sample. With the right base, every change to one byte of a sample, and every length, is tested to be called damage. What a failed `pack` has sent is tested to be refused too, after generated edits and write errors. The checksum catches accidents, but not deliberate tampering.
- **The rest of `--base`.** The exit codes, the messages and the summary are only tested. So are refusing BASE as the output by each kind of link and redirection, and a BASE that changes during a pack or a restore.
- **The rest of `--remove`.** That FILE really goes, and no other name, is only tested. So are the refusals, telling BASE's name from FILE's, syncing BASE, and keeping FILE after a signal, a late change to it, or a file that takes the output's name. That BASE's size and times were read before the pack began, and that it still has its own name where you gave a link or a stream, are only tested too, with five ways to name it and seven to spoil it. Simulation tests that FILE can still be had after a kill, a power cut, a failing disk or a second run.
- **Edits during a pack.** That an edit which keeps the size and the time either makes `pack` fail or is packed with the rest is tested at generated places and moments. An edit that's crafted to keep the XXH64 would be missed.
- **The mode that an output really gets** is only tested, finished and unfinished, for generated modes, umasks and groups, and through links. That covers telling a new output from one that replaces a file, finding its group, and that it gets all that it should.
- **The rest of the memory.** Reading a size such as `16M` is tested. A test packs and restores 9 MB under a cap of 1 MB, and another 4 MB against a base, which catches a buffer that follows the size of a file or of a piece. A slow leak is only caught by slow/memory_stays_flat.sh, which is run by hand, and compares the peaks for 42 MB and 4.2 GB, with and without a base.
- **Crashes.** That a kill, a power cut, a failing disk or a second run leaves the old output or a complete one is tested by simulation.
- In `pack`, indexes and arithmetic that aren't proved safe are checked at run time.

## Working on it
`stet test` runs the tests, `stet test --scripts` also tries the built program with the scripts in test/, and `stet prove` proves the claims. NOTES.md has the rules that must always hold. Each module in src/ starts by saying what it's for, and any tests of it are in the .tests file of the same name. The tests' shared helpers are in fixtures.tests, machine.tests and syncs.tests.

| To change | Start in src/ at |
|-|-|
| The options, the exit codes or the outline of a command | command_line.stet and main.stet |
| What's refused, and in what order | refusals.stet |
| How an output is saved, and its mode | saving.stet and permissions.stet |
| `--remove` | removal.stet |
| How repeats are found and written | stripes.stet and pack.stet |
| The format, or restoring | packed.stet and restore.stet |
