# Notes

## Open questions
- The spec doesn't say how the explorer learns that a commit survived. Here the check command prints
  the commits that it finds, and the explorer compares them with the log. A check that names no
  commit has lost them all.
- "The fewest lost operations" can only be known once every cut has been tried. When a limit ends
  the search, a failure is shrunk until no single operation can be put back, and the report says so.
- Should the explorer's own trouble still give a report? Today a state that can't be built or run,
  as with a link that leads outside or too many open files, ends the search with exit 2, and the
  failures found so far aren't shown. It could instead count that state as unexplored.
- Should commands be kept apart? Today they aren't, so one that locks or removes the scratch folder
  harms the others. Stopping that would take a sandbox or a user for each.
- Should a state keep set-id and sticky bits, owners, times and links to the outside, and should a log
  be able to write to an unlinked file? A store that relies on one of those can't be tested today.

## Rules that must always hold
1. **I'm never shown a state that my rules forbid.** Nothing in it comes from after the cut, and
   nothing is there without what has to reach the disk before it.
2. **What I flushed is always there.** Whatever my rules make durable is in every state.
3. **A lost commit never passes.** A state passes only if both my commands succeed and the check
   finds every commit that was acknowledged before the cut.
4. **The report never claims more than was tried.** If it says that the search is complete, every
   possible state was tested. Otherwise it says what's left.
5. **A failure's case rebuilds the very state that failed,** with its holes and hard links.
6. **My starting folder isn't changed, and nothing is left behind:** no process and no scratch
   folder, even if my recovery hangs.

## Other rules that a user would notice
- A log that couldn't have happened from the starting folder is refused, with the line. So is
  `create` of a name that exists, and a commit's name that's used twice.
- A log's paths don't follow symbolic links, so a write or an `fsync` through one is refused. Nor can
  a log write to a file that has no name left.
- States differ if their names, bytes, modes, holes or hard links do. Each is tested once, so the
  commands have to give the same answer for the same state.
- Holes are kept in pages of 4,096 bytes. Owners, times, extended attributes and set-id and sticky
  bits aren't copied. What the log creates has mode 644, or 755 for a folder.
- The starting folder's data is held in memory. A pipe, socket or device in it is refused, and so is
  a state with a symbolic link that's absolute, leads outside, or has `.` or `..` after a name.
- The scratch folder is made in `$TMPDIR`. Neither it nor a rebuilt state may be inside the starting
  folder, and `rebuild` never replaces a folder, or leaves half a state.
- The report's rebuild command reads the starting folder and the log again, so they have to be
  unchanged, and not a pipe. It builds in the working folder, so not if that's in the starting one.
- If your own hard limits are below a command's, such as 1,024 open files, the explorer exits with
  2 until you lower those options.
- SIGINT, SIGTERM, SIGHUP and SIGQUIT leave ten minutes to clean up. A second Ctrl-C, any other fatal
  signal or a crash ends the program at once, and may leave the scratch folder or half a state.
- A command that locks or removes the whole scratch folder can spoil the states that run beside it,
  or end the search with exit 2. The folder is still removed.
- Once all of a file's names are durably gone, its data counts as durable, so a case can't lose it.
- With `data-before-rename` but not `atomic-rename`, which no preset has, a log that gives one
  unflushed file 10,000 different names takes most of a minute to read.
- A case's part numbers depend on the rules and the sector size.
- A command's children get one second to end after it does. A command that's stopped for using the
  terminal counts as hung. `--max-time` lets the running commands finish.
- While the explorer is paused, as by Ctrl-Z, or too busy to read their output, the commands'
  timeouts stand still. Each such gap uses up at most a hundredth of one.
- Failures are in one group if they end in the same way, with the same last line of output apart from
  numbers, and lose the same kinds of operation as its example. Lost commits and hangs ignore output.
- The check's other lines are ignored, and so are names that aren't commits of the log.
- After a signal the report is printed, and the program ends by that signal. Failures are grouped
  for two more seconds, and the rest only counted. There's no report if the search hadn't begun, and
  `--max-time` counts from then too, after the log and the starting folder have been read.
