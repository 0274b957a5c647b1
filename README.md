# Power Cut Explorer

Turns a log of file writes and flushes into the folder states that a power cut could leave, and
tests your recovery command against each. Failures are grouped, shrunk, and can be rebuilt for
debugging. It's for Linux.

## Try it

Build it with `stet build -o tmp/powercut`, which needs a C compiler. Keep tmp/powercut.foreign
beside the program. [demo/store](demo/store) is a made-up store with three bugs:

    tmp/powercut explore demo/start demo/faulty.log --timeout 2s \
      --recover '"$ORIGIN/demo/store" recover' --check '"$ORIGIN/demo/store" check'

The report has all three. This is one:

    Failure 2: commit order-2 is lost, though it was acknowledged at line 4 (6 states like this)
      Power is cut after line 4: commit order-2
      1 lost operation, the fewest possible:
        line 1: create journal
      | has order-1
      Rebuild: tmp/powercut rebuild --rules posix --sector 512 demo/start demo/faulty.log 4:1 failure-2

The last line builds that state in a new folder. Its case, `4:1`, is a cut after line 4 that loses
line 1. You can write your own: `12:3,5-7,9.2` loses lines 3 and 5 to 7, and the second part of line
9. A case of `-` is read from standard input. The mended store passes, even with tiny sectors and no
promises from the disk:

    CAREFUL=1 tmp/powercut explore demo/start demo/careful.log --rules weakest --sector 8 \
      --recover '"$ORIGIN/demo/store" recover' --check '"$ORIGIN/demo/store" check'

| Exit code | Meaning |
|-|-|
| 0 | Every possible state was tested, and passed |
| 1 | Some state failed |
| 2 | The input is wrong, or the explorer couldn't do its work |
| 3 | No state failed, but some went unexplored |

## The log

One operation on each line, in the order that they succeeded, with `#` for comments. Paths start
in the starting folder, which is `.`, and all that's in it at first is taken to be durable.

    create PATH                 write PATH OFFSET DATA       fsync PATH
    mkdir PATH                  append PATH DATA             sync
    rename FROM TO              truncate PATH SIZE           commit NAME
    link FROM TO                unlink PATH                  rmdir PATH

DATA is `"text"` or `hex:00ff`, and `* 512` after it repeats it. A path can be in quotes too. The
escapes are `\n \r \t \\ \" \xHH`. `commit` marks when the store told its user that NAME was saved.

## Your commands

`--recover` and then `--check` are run by /bin/sh in a fresh copy of each distinct state. `$STATE`
is that folder, `$ORIGIN` is where you ran the explorer, and `$TMPDIR` is for that state alone.

A state fails if either command exits with an error, is killed, hangs or leaves a process running,
or if the recovery removes its folder or locks the check out of it. It also fails if it lacks a
commit that was acknowledged before the cut. So the check has to print a line for each commit whose
effect is there, or has been replaced by a later one's:

    has NAME          this commit survived
    through NAME      so did this one, and every one before it in the log

Each command gets 10 seconds, and is then killed with all its descendants. Each of its processes
gets 2G of memory and 1,024 open files. `explore --help` lists those limits and the others. They
aren't a sandbox: the commands run with your rights.

## The persistence rules

Whatever you choose:
- `fsync` of a file makes its data and size durable, but not its name. `fsync` of a folder makes
  the changes to the names in it durable. `sync` makes everything durable.
- Anything else may be lost, in any combination. A write tears at sectors (`--sector`, 512 bytes),
  and a file can grow without its data, which then reads as zeros.
- These reach the disk in order: writes to one sector, a file's sizes, changes to one name, and
  renames of folders, which are always atomic.
- A write to a sector that was truncated needs that truncation. A folder's removal needs the changes
  that emptied it. An atomic move to another folder needs the names that lead there.
- What a durable change needs is durable too.

`--rules` lists the disk's other promises. It takes a preset, rules or both, as in
`journaled,no-safe-append`. Your list replaces the default, so to add to that, write
`posix,atomic-write`.

| Rule | Promise | weakest | posix (default) | journaled | sequential |
|-|-|-|-|-|-|
| atomic-rename | A renamed file never has both names or neither | | yes | yes | yes |
| safe-append | A write's data is on the disk before the file grows to show it | | | yes | yes |
| ordered-names | All changes to names reach the disk in order | | | yes | yes |
| data-before-rename | A file's data is on the disk before its rename | | | yes | yes |
| fsync-keeps-name | `fsync` also makes each name in its path durable | | | yes | yes |
| in-order | Everything reaches the disk in order, and data before size | | | | yes |
| atomic-write | A write is never torn, nor kept without the size that it needs | | | | |

## When there are too many states

A cut *skips* a change if it lacks that one but keeps a later one. What's lost only because it needs
a skipped change isn't counted. At points spread over the whole log, the search first skips nothing
and everything. Then the points take turns, and each tries one skip, then two, and so on.

It stops at `--max-cuts` (20,000), `--max-time` or Ctrl-C, and the report then says, by line, how many
skips were covered. Shrinking gets the same budget again, unless you interrupted it. After a
complete search, each group's example loses the fewest operations of any failure in that group.
After a partial one, it's shrunk until none can be put back, or is marked "not fully shrunk".

## What's proved, and what's tested

The numbers are those of the rules in [NOTES.md](NOTES.md). A *history* is your log, split into the
changes that reach the disk whole, each with what it needs and when it's durable.

| Rule | Proved | Where the proof stops: only tested |
|-|-|-|
| 1 | A cut keeps no change from after it, and none without those that it needs. Its state has just the names, sizes and bytes that the kept changes leave. | Reading the log, splitting it into changes, and working out what each needs under your rules. |
| 2 | Every `fsync` and `sync` is in the history. Each earlier change to the flushed file or folder, or for `sync` to any, is durable from that line, and so is in every cut from then on. | `fsync-keeps-name`, and that nothing is durable too soon. An `fsync`'s path is looked up in the explorer's picture of the running store's folder, and keeping that up to date is only tested. |
| 3 | Every commit is in the history. A state passes only if both commands exited with 0, and no commit that the check left out had been acknowledged at any moment that could leave it. Otherwise the report has at least one group of failures, with each group's fault, and the exit code is 1, unless a signal or the explorer's own trouble ends the run. | Running the commands, reading the check's output, and passing states and verdicts between them and the search. Which group a failure joins, and shrinking it. |
| 4 | "Complete" and exit 0 come only if every cut that the history allows had its state tested. Otherwise each untested cut's line is in the list that the report is made from. | The report's numbers of skips, its wording of that list, and that no cut comes twice. That states with the same SHA-256 fingerprint are alike. |
| 5 | A cut's case, printed and read back, gives the same cut, and a failure is recorded with its cut's case. | Carrying that case through grouping to the report, the rest of the rebuild command, and writing a state to the disk with its modes, holes and links. |
| 6 | Reading the starting folder writes nothing. The scratch folder's removal is always attempted, unless the explorer crashes or is killed. | That it succeeds, that no process is left, the limits, and how soon a signal is obeyed. The C code that finds holes isn't proved, but its sandbox can only read. |

The proofs say nothing of a run that crashes. Those of rules 3 and 4 assume that working out a
possible cut, its state and its fingerprint doesn't crash either.

Checked on every run: that a history's changes are in order of line, and that each needs only
earlier ones, which are durable by the time that it is. The proofs rest on that.

The tests compare the states at each moment, and which of them a missing commit fails, with a
separate plain model of the rules above, on small logs. The scripts in test/ use real files and
processes, and stop searches of a 400 MB write. If they're run as root, test/unprivileged.sh drops
root's capabilities, so that modes bind it as they do other users.
