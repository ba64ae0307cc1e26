# Notes

## Open questions about the spec
- **Is a comparison that the set bits already decide "branching on an unset bit"?** We say no, since
  the spec complains only when an unset value *affects* a branch. So comparing `1???` with zero is
  quiet, and comparing `0???` with zero is reported.
- **Is a freed block, or a frame that has returned, "never set"?** We say no. Its bits stay as they
  were until the space is allocated again, so a use after free isn't reported as such.

## Rules that must always hold
1. If a bit that I never set could change a branch, an address or my output, I'm told, every time.
2. Merely copying unset bytes never raises a warning, and nor does computing with them.
3. A bit that I masked off with a known zero counts as set.
4. A warning names the instruction that used the bit, and the stack frame or allocation that this
   bit came from, not that of a neighbor.
5. A page that's wholly set or wholly unset has no shadow page of its own, and sharing one never
   lets a write to one page show in another.
6. Tracking doesn't change what my program computes.
