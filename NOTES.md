# Notes

## Open questions
None.

## Rules that must always hold
Where a batch has several records, these are about the chosen one, and rule 2 covers the choice too.
1. When every packet arrives, I get my samples back exactly.
2. The order in which packets arrive, and how often each does, never changes any part of what I get.
3. A record is never called exact unless the packets that arrived determine it, and then it's the
   record that was sent.
4. A loss that the padding can make up for costs me nothing.
5. A larger loss gives me the plain, least-squares estimate, unless I ask for a smooth one. The
   plain error is spread over the whole record, within the limit that README.md gives. It grows with
   each loss, and is as large as I'm told.
6. No bytes that arrive can crash my receiver, or make it rebuild a record that's over my limit, or
   make smoothing work past its bound.
7. No samples can crash my sender, and what `plan` tells me about sizes and losses is true.
8. A smooth estimate is never further from what was sent than its ceiling, with the same allowance
   for rounding as the plain error. The ceiling is never over twice the plain error.
9. Asking for smoothing never changes whether a record is exact, an estimate or refused, or why it's
   refused.
10. Nothing from another record ever gets into my samples, or into what I'm told about them. I get
    what the chosen record's packets would give alone, even if that's a failure.
11. Looking for strays never changes or slows the answer for a batch from a single record.
12. Packets in version 1 of the format still give the answers that they gave, apart from the rules
    below for a tie's message and for the likely error from very few equations.
13. Two packets' keys are equal exactly when decoding takes them for the same record. So sorting by
    key never splits a record, and a sorted group is never refused as mixed.

## Other rules
- The sender chooses how many packets there are, and the least number of them that are spare. All
  the padding is used to solve for losses, including any that rounding up adds.
- From a batch with several records, the one with the most packets is chosen. Each packet number
  counts once, even if its copies differ, and a damaged packet doesn't count. Being complete, or
  within the limit, is no help.
- A tie for the most is refused as mixed, with the message "two or more records tie for the most
  packets".
- Thousands of strays don't make decoding slow, whatever sizes their records have.
- The default id is always 0.
- "Across the whole record" means every stretch of time. A few closely related losses put all of
  their error in some of the samples, at regular intervals, and leave the others exact. Which
  samples those are depends on the record's id and contents.
- With more than 37 losses, a determined record may be called an estimate, by a chance of about one
  in 10^18. No such loss is known.
- The record's mean, rounded down, travels in every packet and is taken out before the transform.
  So an estimate shrinks toward the mean and not toward zero, and a steady level adds no noise.
- The label only depends on the equations. A flat record that lost too much is an estimate, with an
  error of zero, and so is one that smoothing happens to get right.
- An estimate's samples are rounded to the nearest integer, and limited to the range of an `i32`.
- An empty record is allowed, and is exact from any one of its packets.
- Two records with the same id are still told apart by their length, options and fingerprint, and by
  their version of the format. The sender always writes version 2.
- A record's roughness is the sum of (a - 2b + c)² over every three neighboring samples, and doesn't
  wrap around.
- The smooth estimate is the least rough record of real numbers that satisfies the equations that
  arrived, and in a tie the one nearest the plain estimate. If that's further from the plain
  estimate than the plain error, it goes only that far along the straight line toward it. Distances
  are root-mean-square, and are taken before rounding.
- Each sample of a smooth estimate is within one unit, plus a millionth of the signal, of that
  rule's answer. If the work runs out first, I get the best so far and am told that it didn't
  settle, and only this closeness is waived.
- A smooth estimate's ceiling is the plain error plus the distance that it moved. Its likely error
  is a guess, from zero to the ceiling. It's the ceiling if the independent equations that arrived
  number four or fewer, or at most an eighth of the samples.
