# Notes

## Open questions
None.

## What must always hold
1. A majority alone never changes my machine. Its agent gets a correction only if I approved that
   very change, on that machine, and haven't withdrawn it.
2. A finding tells me exactly how many peers agree and how many disagree. For each section, a
   machine is in one group at most, and its finding counts exactly that group's other machines.
3. A section that's missing from a machine's latest accepted summary is unknown. It counts for
   neither side, and is never taken to mean that its settings are missing.
4. I'm never told to give a machine a minority's value, a value that one machine has to itself, or
   any value for a setting that my fleet's reports show to be naturally unique, such as a hostname.
   The reports can't always show that. If a group is called localhost, localhost, localhost, web3
   and web4, and no other group's details outweigh it, web3 and web4 are each told that localhost is
   the common value. Rule 1 still holds.
5. Nobody else sees or changes my fleet, and an agent speaks only for its own machine. It's shown
   no labels or peer rules, and none of its peers' values, apart from one that I adopted for it.
   From what it's asked for, it can tell whether three of its group report a section that some group
   in my fleet disputes, and whether the fleet has the details for a digest that it reports. So it
   can confirm a guess at a peer's whole section.
6. A decision that the service acknowledged isn't lost. It stays until I withdraw it, decide again
   about that setting on that machine, or remove the machine.
7. If the service is still asking any of my agents for details, my list of findings says so, with
   the exact number.
8. No agent's uploads take more than its machine's share of my quota. That counts the stored details
   for its latest summary, whoever sent them.
9. With a join code set, nobody gets an account without it. The code is never logged or saved.
10. Where my labels and peer rules decide a group, nothing that an agent sends can move a machine
    into it or out of it.
11. Changing labels or peer rules never makes, changes or drops a decision or a correction.
12. A mistyped label doesn't quietly hide a machine. If it has no group for one of its known
    sections, or fewer than three of that group report the section, that's listed as `uncompared`.
13. Enrolling a machine like another leaves the original as it was. From then on their labels and
    decisions are separate, so changing or removing one machine's never touches the other's.
14. An enrollment that's refused leaves no machine and no decision behind.
15. I'm never offered the removal of an own key that README.md's rule covers, such as each machine's
    root disk, and that rule hides no other finding.
16. If any of my machines is silent, my list of findings says so, with the exact number.

## Other rules
- A machine is in no package group until its agent first lists its packages. If a later summary has
  no list, it stays where it is.
- Package groups change only when a machine's packages do. That machine prefers a group of three or
  more, and brings along any similar machines that are in smaller ones. In a tie it stays where it
  is, or else joins the machine that was enrolled first.
- Groups of the same size are listed in the order that their first machines were enrolled.
- `GET /groups?section=` gets 400 for a name that no section could have. An empty one is the same as
  leaving it out.
- An accepted value stays accepted when the peers move on. An adoption keeps the value that was
  approved, and a new common value is shown as a new finding, whose decision replaces the old one.
- The replies to enrolling a machine and replacing its key have no `silent`, `awaited` or
  `uncompared`.
- `GET /decisions?machine=` gets 400 for a `from` that came from another machine's decision.
- Machines' names needn't be unique, and don't affect the findings.
- A write that would pass a fleet's quota gets 409, and nothing is dropped to make room. An upload
  that would pass both that and its machine's share is told of the share.
