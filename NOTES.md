# Notes

## Open questions
- **Who is an owner?** SPEC.md speaks of teams and of owners. Here one account owns one fleet, and
  a team shares that account. There are no roles.
- **How far does an approval reach?** Here it covers one setting on one machine, and only the value
  that the owner saw. A machine that later takes a third value is not corrected without a new one.
- **When has a silent agent "failed to report"?** Here after seven days, so that dead machines
  can't outvote live ones. A fleet that reports less often needs a longer time.
- **Should an owner be able to mark a setting as unique?** Reports alone can't tell three clones
  called localhost from three machines that rightly use port 22 (rule 4). For now the owner accepts
  each such finding, or has the agents leave the setting out.

## What must always hold
1. A majority alone never changes my machine. Its agent gets a correction only if I approved that
   very change, on that machine, and haven't withdrawn it.
2. A finding tells me exactly how many peers agree and how many disagree.
3. A section that an agent failed to report is unknown. It counts for neither side, and is never
   taken to mean that its settings are missing.
4. I'm never told to give a machine a minority's value, a value that one machine has to itself, or
   any value for a setting that my fleet's reports show to be naturally unique, such as a hostname.
   The reports can't always show that. If a group is called localhost, localhost, localhost, web3
   and web4, and no other group's details outweigh it, web3 and web4 are each told that localhost is
   the common value. Rule 1 still holds.
5. Nobody else sees or changes my fleet, and an agent speaks only for its own machine. It's shown
   none of its peers' values, apart from one that I adopted for it. From what it's asked for, it can
   tell whether its group disagrees about a section, and whether the fleet has the details for a
   digest that it reports. So it can confirm a guess at a peer's whole section.
6. A decision that the service acknowledged isn't lost.

## Other rules
- A machine is in no group until its agent first lists its packages. If a later summary has no list,
  it stays where it is.
- Groups change only when a machine's packages do. That machine prefers a group of three or more,
  and brings along any similar machines that are in smaller ones. In a tie it stays where it is,
  or else joins the machine that was enrolled first.
- An accepted value stays accepted when the peers move on. An adoption keeps the value that was
  approved, and a new common value is shown as a new finding, whose decision replaces the old one.
- An adoption outlasts the majority, the group and the unique settings that held when it was made.
- Details are deleted once no machine's latest summary has their digest.
- Machines' names needn't be unique, and don't affect the findings.
- A write that would pass a fleet's quota gets 409, and nothing is dropped to make room.
