# Notes

## Open questions
None.

## What must always hold
1. A majority alone never changes my machine. Its agent gets a correction only if I approved that
   very change, on that machine, and haven't withdrawn it.
2. A finding tells me exactly how many peers agree and how many disagree. For each section, a
   machine is in one group at most, and its finding counts exactly that group's other machines.
3. A section that's missing from a machine's latest accepted summary is unknown. It counts for
   neither side, and is never taken to mean that its settings are missing.
4. I'm never told to give a machine a minority's value, or one that a machine has to itself. Nor am
   I told to change what my fleet's reports show is meant to differ: a setting that's naturally
   unique, such as a hostname, or an own key that README.md's rule covers, such as each machine's
   root disk. The rule on own keys hides no other finding. The reports can't always show what's
   meant to differ, as when most of a group are called localhost, but rule 1 still holds.
5. Nobody else sees or changes my fleet, and an agent speaks only for its own machine. It's shown
   no labels or peer rules, and none of its peers' values, apart from one that I adopted for it.
   From what it's asked for, it can tell whether three of its group report a section that some group
   in my fleet disputes, and whether the fleet has the details for a digest that it reports. So it
   can confirm a guess at a peer's whole section.
6. A decision that the service acknowledged isn't lost. It stays until I withdraw it, decide again
   about that setting on that machine, or remove the machine. Changing labels or peer rules never
   makes, changes or drops a decision or a correction.
7. If the service is still asking any of my agents for details, or any of my machines is silent, my
   list of findings says so, with the exact number of each.
8. No agent's uploads take more than its machine's share of my quota. That counts the stored details
   for its latest summary, whoever sent them.
9. With a join code set, nobody gets an account without it. The code is never logged or saved.
10. Where my labels and peer rules decide a group, nothing that an agent sends can move a machine
    into it or out of it.
11. A mistyped label doesn't quietly hide a machine. If it has no group for one of its known
    sections, or fewer than three of that group report the section, that's listed as `uncompared`.
12. An enrollment adds one machine with its own decisions, or nothing at all if it's refused. A
    clone's original stays as it was, and from then on changing or removing either one never touches
    the other's labels or decisions.

## Other rules
- A machine is in no package group until its agent first lists its packages. If a later summary has
  no list, it stays where it is.
- Package groups change only when a machine's packages do. That machine prefers a group of three or
  more, and brings along any similar machines that are in smaller ones. In a tie it stays where it
  is, or else joins the machine that was enrolled first.
- Groups of the same size are listed in the order that their first machines were enrolled.
- `GET /groups?section=` gets 400 for a name that no section could have. An empty one is the same as
  leaving it out.
- An accepted value stays accepted when the peers move on. An adoption keeps the value that was
  approved, and a new common value is shown as a new finding.
- `GET /decisions?machine=` gets 400 for a `from` that came from another machine's decision.
- Machines' names needn't be unique, and don't affect the findings.
- An upload that would pass both the fleet's quota and its machine's share is told of the share.
