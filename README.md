# tinyheap

An allocator for boards with about two kilobytes of memory. SPEC.md says what it's for, and NOTES.md
has the rules that it keeps.
