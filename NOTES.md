# Notes

## Rules that must always hold
1. What I write is what I get, exactly: no number is rounded, however long it is.
2. One in five and one to four are the same share, and so is every other such pair.
3. A colon form such as 1:4 never becomes a share unless I, or the wording, said what it compares.
4. A split with a remainder totals exactly one, or is refused as overfull.
5. Nobody's share is less than nothing or more than the whole.
6. A change in percent is never taken for a change in percentage points, nor the other way round.
7. Converting a proportion to another form doesn't change it.
