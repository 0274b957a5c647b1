# Power Cut Explorer

Turns a log of file writes and flushes into the folder states that a power cut could leave, and
tests your recovery command against each. Failures are grouped, shrunk, and can be rebuilt for
debugging. It's for Linux.

## Try it

Build it with `stet build -o tmp/powercut`, which needs a C compiler. Keep tmp/powercut.foreign
beside the program. [demo/store](demo/store) is a made-up store with three bugs:

    tmp/powercut explore demo/start demo/faulty.log --timeout 2s \
      --recover '"$ORIGIN/demo/store" recover' --check '"$ORIGIN/demo/store" check'

The report has all three. This is one:

    Failure 2: commit order-2 is lost, though it was acknowledged at line 4 (6 states like this)
      Power is cut after line 4: commit order-2
      1 lost operation, the fewest possible:
        line 1: create journal
      | has order-1
      Rebuild: tmp/powercut rebuild --rules posix --sector 512 demo/start demo/faulty.log 4:1 failure-2

The last line builds that state in a new folder. Its case, `4:1`, is a cut after line 4 that loses
line 1. You can write your own: `12:3,5-7,9.2` loses lines 3 and 5 to 7, and the second part of
line 9. The mended store passes, even with tiny sectors and no promises from the disk:

    CAREFUL=1 tmp/powercut explore demo/start demo/careful.log --rules weakest --sector 8 \
      --recover '"$ORIGIN/demo/store" recover' --check '"$ORIGIN/demo/store" check'

| Exit code | Meaning |
|-|-|
| 0 | Every possible state was tested, and passed |
| 1 | Some state failed |
| 2 | The input is wrong, or the explorer couldn't do its work |
| 3 | No state failed, but some went unexplored |

## The log

One operation on each line, in the order that they succeeded, with `#` for comments. Paths start
in the starting folder, which is `.`, and all that's in it at first is taken to be durable.

    create PATH                 write PATH OFFSET DATA       fsync PATH
    mkdir PATH                  append PATH DATA             sync
    rename FROM TO              truncate PATH SIZE           commit NAME
    link FROM TO                unlink PATH                  rmdir PATH

DATA is `"text"` or `hex:00ff`, and `* 512` after it repeats it. A path can be in quotes too. The
escapes are `\n \r \t \\ \" \xHH`. `commit` marks when the store told its user that NAME was saved.

## Your commands

`--recover` and then `--check` are run by /bin/sh in a fresh copy of each distinct state. `$STATE`
is that folder, `$ORIGIN` is where you ran the explorer, and `$TMPDIR` is for that state alone.

A state fails if either command exits with an error, is killed, hangs or leaves a process running.
It also fails if it lacks a commit that was acknowledged before the cut. So the check has to print
a line for each commit whose effect is there, or has been replaced by a later one's:

    has NAME          this commit survived
    through NAME      so did this one, and every one before it in the log

Each command gets 10 seconds, and is then killed with all its descendants. Each of its processes
gets 2G of memory and 1,024 open files. `explore --help` lists those limits and the others. They
aren't a sandbox: the commands run with your rights.

## The persistence rules

Whatever you choose:
- `fsync` of a file makes its data and size durable, but not its name. `fsync` of a folder makes
  the changes to the names in it durable. `sync` makes everything durable.
- Anything else may be lost, in any combination. A write tears at sectors (`--sector`, 512 bytes),
  and a file can grow without its data, which then reads as zeros.
- These reach the disk in order: writes to one sector, a file's sizes, changes to one name, and
  renames of folders, which are always atomic.
- A write to a sector that was truncated needs that truncation. A folder's removal needs the changes
  that emptied it. An atomic move to another folder needs the names that lead there.
- What a durable change needs is durable too.

`--rules` adds promises. It takes a preset, rules or both, as in `journaled,no-safe-append`.

| Rule | Promise | weakest | posix (default) | journaled | sequential |
|-|-|-|-|-|-|
| atomic-rename | A renamed file never has both names or neither | | yes | yes | yes |
| safe-append | A write's data is on the disk before the file grows to show it | | | yes | yes |
| ordered-names | All changes to names reach the disk in order | | | yes | yes |
| data-before-rename | A file's data is on the disk before its rename | | | yes | yes |
| fsync-keeps-name | `fsync` also makes each name in its path durable | | | yes | yes |
| in-order | Everything reaches the disk in order, and data before size | | | | yes |
| atomic-write | A write is never torn, nor parted from its size | | | | |

## When there are too many states

A cut *skips* a change if it lacks that one but keeps a later one. What's lost only because it needs
a skipped change isn't counted. At points spread over the whole log, the search first skips nothing
and everything. Then the points take turns, and each tries one skip, then two, and so on.

It stops at `--max-cuts` (20,000), `--max-time` or Ctrl-C, and the report then says, by line, how many
skips were covered. Shrinking gets the same budget again, unless you interrupted it. After a
complete search, each group's example loses the fewest operations of any failure in that group.
After a partial one, it's shrunk until none can be put back, or is marked "not fully shrunk".

## What's proved, and what's tested

Proved:
- Every cut that's tested or rebuilt keeps each change that's durable by then, and none from after
  it, and keeps no change without those that it needs. Working out from your log and rules what's
  needed and what's durable is only tested, against a separate plain model of the rules above.
- Given how the commands ended and which commits the check named, a cut passes only if both exited
  with 0, and no missing commit had been acknowledged by then, or by any later moment that could
  leave the same changes. Reading the check's output, and carrying the verdict to the report, are
  only tested.

Checked on every run: that the translated log is consistent, which those proofs rest on.

Only tested: that the search gives every cut once and reports exactly what's left, grouping and
shrinking, building states with their holes and links, the limits, killing, and cleaning up. The
scripts in test/ try those last ones with real files and processes.
