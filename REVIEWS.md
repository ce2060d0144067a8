# Reviews

## 2027-01-09, of 571e176
One bug, a mild one. No exact record was wrong, no real packets were refused as inconsistent, and
nothing panicked. "The sea" is `sea_from(0, n)` in model.tests. Options are the defaults unless
they're given, and packets are numbered from 0.

### Bug: at some lengths, half of the plain error lands at the start of the record
**Input.** Encode 3,100 samples of the sea with `Options { packets: 8 }`, and `decode` packets 4 to 7.

**Right answer.** An estimate whose error is about even from start to end. SPEC.md says that a loss
adds "a little error across the whole record", and NOTES.md (rule 5, and "every stretch of time")
and README.md say so for any length and options. tests/degrading.tests takes that to mean that no
120 samples are off by twice the reported error.

**What it did.** It reports an `rms_error` of 50.3, which is right for the record as a whole. But the
first 120 samples are off by 182.5, and the rest by 35.9, so 4% of the record has 51% of the squared
error. Sample 79 was sent as 884 and comes back as -177, turning a crest into a trough, though no
sample after the first 120 is off by more than 255. The model gives the same samples, and
`decode_smooth` is only off by 0.5.

It depends on the length, and is milder with more packets:

| Samples | Packets | Lost | Reported error | At the start | In the rest |
|-:|-:|-|-:|-|-:|
| 1,030 | 2 | 0 | 42.0 | 139.4 in the first 51 | 29.1 |
| 3,600 | 16 | 6 to 13 | 28.3 | 79.5 in the first 120 | 24.7 |
| 3,600 | 32 | 13 to 30 | 33.2 | 85.0 in the first 120 | 29.9 |
| 2,179 | 64 | 26 to 52 | 13.8 | 27.4 in the first 108 | 12.7 |

I drew lengths from 1,000 to 6,000, and bursts of about as many losses as there are spare packets.
With 8 packets, one estimate in 18 had over a quarter of its squared error in its first twentieth.
With 64 or 256 packets, none did.

### Known gaps, for the owner to decide
README.md or NOTES.md names each of these, and I saw each happen.
1. **A tie loses both records.** Two whole records of 64 packets give `:mixed_records`, and so do 60
   packets of each. A receiver that listens for two records' time on a good link will often get
   this, and can't sort the packets with `inspect` if the records have the same id and length.
2. **A record that could be exact can lose to another, and the answer doesn't say whose it is.** All
   64 packets of one sea, with 65 of another that was sent in 256, give an estimate of the other,
   with an error of 371. All 64 packets of an empty record, with 40 of a sea, give `:exact([])`.
3. **An estimate isn't checked against the fingerprint,** so a packet that has the right header and
   checksum is believed. Flipping a bit of a coefficient, and mending the checksum, changes the
   samples with no warning. So does a second record with the same header, which took a search to
   find. With `Options { packets: 16, spare: 0 }`, take packets 0 to 11 of the first record below
   and packet 12 of the second. They give a blend that reports an error of 64.4, and is off by 130.6.
   - 149, 495, 607, 586, 335, 582, -113, -94, -181, 499, 283, 424, -7, 543, -116, -103
   - 586, -181, -7, -113, 607, 499, 424, -116, 543, 283, 335, -103, 582, -94, 149, 495
4. **With no limit, one packet can keep `decode_smooth` busy for a long time.** One real packet of
   44 KB, from 786,000 samples of the sea, took 57 s on a Xeon. The result was off by 652, where the
   plain estimate is off by 458.
5. **Four losses can be too many for 16 spare packets.** Losing packets 0, 5, 6 and 11 from 3,000
   samples of the sea gives an error of 65.7, all of it in a third of the samples.

### What I tried, and found right
- 235,000 generated deliveries, with 2 to 256 packets, any padding, and 11 kinds of record of up to
  6,000 samples and 32 bits. The losses were random, in bursts, or of closely related rows. Every
  reported error and ceiling held. The 212,000 with up to 260 samples were also compared with the
  model, for their plain estimates and their settled smooth ones.
- Straight lines of up to 100,000 samples, which smoothing should give back. It did whenever it
  settled.
- The longest records, with 1, 2, 64 and 256 packets and samples at both ends of an `i32`, from no
  loss to all but one packet. Each plain decode took under half a second.
- 200,000 strays that differ in just their id, fingerprint, mean or energy (at most 0.12 s), and a
  whole record shuffled among 63 packets each of 5,000 others (0.2 s).
- Every flipped bit of a packet, every cut, and zeros added to its end. All count as damage.
- README.md's table of how many random losses are solved.

## 2027-01-09, of 4c019aa
No new bug. The code is the same as in the review above, so its bug and its gaps are still open. I
looked where it didn't, with the same sea and the same defaults.

### Known gaps, for the owner to decide
README.md calls `likely_error` a guess, and says to stay with plain when only a few packets arrived.
But it also says, "If you can't tell, ask for smooth, and fall back on `decode` when `likely_error`
is over `plain_error`." In both cases below, that keeps the worse estimate. The ceiling held in both.
1. **A settled smooth estimate can be 32 times further off than its likely error.** Encode 600
   samples of the sea with id 82, and give `decode_smooth` packet 0. It's settled, and its likely
   error is 19.8. It's really off by 637.5, where the plain estimate is off by 455.8. The worst that
   README.md mentions is 14 times too low. From 4 random packets of those samples, the advice kept
   the worse estimate 43 times in 300. It did so once in 300 with 3,000 samples, and never from 8
   packets.
2. **With four equations or fewer, the advice never falls back,** since the likely error then equals
   the plain error. Encode 96 samples of the sea, and pass packet 16. Both errors are given as 455.0,
   and the smooth estimate is off by 700.7. From 2 random packets, it was the worse one 300 times in
   300.

### What I tried, and found right
- 754 deliveries of 300 to 3,000 samples, which is past where the model stops, against a direct
  solver of my own. They had 2 to 256 packets, any padding and seven kinds of record. Every label,
  plain estimate, reported error and ceiling was right, and so were all 466 settled smooth estimates.
- README.md's warning about nearly dependent equations, by two searches for such losses among 256
  packets. No real packets were refused. At worst the reported error was off by 0.000016 of the
  signal, where a ten-thousandth is allowed.
- Smoothing 31 kinds of record of 3,000 samples, with 8 to 56 packets lost. Some had a -9999 for a
  missing reading, a step, clipping or held values. Every ceiling held. With up to 48 lost, the
  likely error was from 5 times too low to 8 times too high, so README.md's factor of 1.4 is only
  for its nine kinds.
- Smoothing 12.6 million samples from one packet. It took 11 minutes and 1 GB on an EPYC, which is
  within what README.md says.
- The spread of the plain error in 19,000 estimates of 240 to 1,000 samples, after bursts of losses.
  No stretch of 120 samples that I measured was off by more than 1.52 times the reported error.
- 200,000 forged strays that differ in just their length, or in two fields that move together, or in
  high bits, and 200,000 duplicates. Each batch took at most 0.11 s. I didn't craft collisions for
  std's Map, whose hashes Stet's spec says use random bytes.
- The benchmark before and after the ticket on strays. A single record is decoded at the same speed.
- README.md's example in a new project, from `stet add` to `stet release`.
