# Notes

## Rules that must always hold
Where a batch has several records, these are about the one that rule 9 chooses.
1. When every packet arrives, I get my samples back exactly.
2. The order in which packets arrive, and how often each does, never changes any part of what I get,
   or which record is chosen.
3. A record is never called exact unless the packets that arrived determine it, and then it's the
   record that was sent.
4. A loss that the padding can make up for costs me nothing. All the padding counts, including any
   that rounding up adds.
5. A larger loss gives me the plain, least-squares estimate, unless I ask for a smooth one. Its
   error grows with each loss, is as large as I'm told, and is spread over every stretch of time,
   within the limit that README.md gives. It needn't reach every sample: a few closely related
   losses put it all in samples at regular intervals, which depend on the record's id and contents.
6. A smooth estimate is the least rough record of real numbers that satisfies the equations that
   arrived, and in a tie the one nearest the plain estimate. If that's further from the plain
   estimate than the plain error, it goes only that far along the straight line toward it.
   Distances are root-mean-square and taken before rounding, and roughness doesn't wrap around.
   - Each sample is within one unit, plus a millionth of the signal, of that answer. If the work
     runs out first, I'm told that it didn't settle, and only this closeness is waived.
   - It's never further from what was sent than its ceiling, with the same allowance for rounding as
     the plain error, and the ceiling is never over twice the plain error.
   - Asking for it never changes whether a record is exact, an estimate or refused, or why.
7. No bytes that arrive can crash my receiver, or make it rebuild a record that's over my limit, or
   make smoothing work past its bound.
8. No samples can crash my sender, and what `plan` tells me about sizes and losses is true.
9. From any batch, I get just what the record with the most packets would give alone, even if that's
   a failure, and a tie for the most is refused as mixed. Being complete, or within my limit, is no
   help to a record. The choice doesn't slow a batch from a single record, and thousands of strays
   don't make it slow, whatever sizes their records have.
10. Two packets' keys are equal exactly when decoding takes them for the same record. So sorting by
    key never splits a record, and a sorted group is never refused as mixed.
11. Packets in version 1 of the format decode by these same rules, apart from the spread of the
    error, and give the answers that the tests record for them.

## Other rules
- The record's mean, rounded down, is taken out before the transform. So an estimate shrinks toward
  the mean and not toward zero, and a steady level adds no noise.
- Whether a record is called exact only depends on the equations. A flat record that lost too much
  is an estimate, with an error of zero, and so is one that smoothing happens to get right.
- An estimate's samples are rounded to the nearest integer, and limited to the range of an `i32`.
- An empty record is allowed, and is exact from any one of its packets.
