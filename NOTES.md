# Notes

## Open questions
- **Should details that a machine has moved on from still count against its share (rule 8)?** Here
  they don't, since the share is that of its latest summary. So two agents that work together can
  fill the quota: one reports 64 digests, and the other uploads them 16 MB at a time. The
  alternative is to charge details to their sender for as long as they're kept. That would refuse an
  honest machine that's upgraded ahead of the peers that it had answered for.

## What must always hold
1. A majority alone never changes my machine. Its agent gets a correction only if I approved that
   very change, on that machine, and haven't withdrawn it.
2. A finding tells me exactly how many peers agree and how many disagree.
3. A section that an agent failed to report is unknown. It counts for neither side, and is never
   taken to mean that its settings are missing.
4. I'm never told to give a machine a minority's value, a value that one machine has to itself, or
   any value for a setting that my fleet's reports show to be naturally unique, such as a hostname.
   The reports can't always show that. If a group is called localhost, localhost, localhost, web3
   and web4, and no other group's details outweigh it, web3 and web4 are each told that localhost is
   the common value. Rule 1 still holds.
5. Nobody else sees or changes my fleet, and an agent speaks only for its own machine. It's shown
   none of its peers' values, apart from one that I adopted for it. From what it's asked for, it can
   tell whether any group in my fleet disputes a section, and whether the fleet has the details for
   a digest that it reports. So it can confirm a guess at a peer's whole section.
6. A decision that the service acknowledged isn't lost. It stays until I withdraw it, decide again
   about that setting on that machine, or remove the machine.
7. If the service is still asking any of my agents for details, my list of findings says so, with
   the exact number.
8. No agent's uploads take more than its machine's share of my quota. That counts the stored details
   for its latest summary, whoever sent them.
9. With a join code set, nobody gets an account without it. The code is never logged or saved.

## Other rules
- A machine is in no group until its agent first lists its packages. If a later summary has no list,
  it stays where it is.
- Groups change only when a machine's packages do. That machine prefers a group of three or more,
  and brings along any similar machines that are in smaller ones. In a tie it stays where it is,
  or else joins the machine that was enrolled first.
- An accepted value stays accepted when the peers move on. An adoption keeps the value that was
  approved, and a new common value is shown as a new finding, whose decision replaces the old one.
- The replies to enrolling a machine and replacing its key have no `awaited`.
- Machines' names needn't be unique, and don't affect the findings.
- A write that would pass a fleet's quota gets 409, and nothing is dropped to make room. An upload
  that would pass both that and its machine's share is told of the share.
