# Notes

## Open questions
- The spec doesn't say how the explorer learns that a commit survived. Here the check command prints
  the commits that it finds, and the explorer compares them with the log. A check that names no
  commit has lost them all.
- "The fewest lost operations" can only be known once every cut has been tried. When a limit ends
  the search, a failure is shrunk until no single operation can be put back, and the report says so.

## Rules that must always hold
1. **I'm never shown a state that my rules forbid.** Nothing in it comes from after the cut, and
   nothing is there without what has to reach the disk before it.
2. **What I flushed is always there.** Whatever my rules make durable is in every state.
3. **A lost commit never passes.** A state passes only if both my commands succeed and the check
   finds every commit that was acknowledged before the cut.
4. **The report never claims more than was tried.** If it says that the search is complete, every
   possible state was tested. Otherwise it says what's left.
5. **A failure's case rebuilds the very state that failed,** with its holes and hard links.
6. **My starting folder isn't changed, and nothing is left behind:** no process and no scratch
   folder, even if my recovery hangs.
