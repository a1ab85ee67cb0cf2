# Reviews

## 2027-01-07, at 4202b6d

**No bug found.** The gaps below are for the owner to decide.

### What I tried
All of it was on the built server.

- A separate model, written for this review, on 150 random histories of 130 steps, with clones,
  labels, peer rules and restarts. It matched the findings and their order, the pages, unique
  settings, `awaited`, `uncompared`, statuses and corrections. It took the package groups from the
  server, and checked only that machines with the same packages share one.
- Empty, absent, Unicode and control-character settings, the longest cursors, malformed bodies and
  `like`s, another owner's ids and cursors, each kind of key on the other's routes, wrong join codes,
  repeats with an idempotency key, and README.md's examples.
- The same decision twice at once, 64 clones racing for the last of the quota, and eight kills while
  cloning. Every clone had all of its copies, and none that was acknowledged was lost.
- A data folder behind a link, which works. A second server on the same folder and a log that's cut
  in half, with either of which it won't start.
- Cloning up to 25,000 of the longest acceptances with 512 MB to 2 GB of memory, and then restarting.
  Refusals (503 or 507) left nothing behind, and another owner could still log in and report.
- Fleets of about 2,000 machines in several shapes, also while agents polled.

I didn't try a week's silence, or disk faults.

### Gaps that could hurt a user
Each was seen, and follows from what README.md or NOTES.md says. The worst come first.

1. **A clone can keep a value that I corrected on its original, with no finding.** Three machines
   have `root` "no", and I adopt "no" for a fourth that has "yes". I enroll four clones like it, which
   report "yes", and the original is corrected. It's now four against four, so there are no findings,
   nothing is `awaited` or `uncompared`, and adopting for a clone gets 409. The ticket asks for a copy
   of the decisions, but adoptions are left out, and the 201 doesn't say that any were. This bears on
   the open question in NOTES.md, whose remedy is to adopt the clone's own finding.
2. **Clones' accepted values outvote the norm.** Three machines have "8", and I accept "32" on a
   fourth. After three clones of it report "32", each of the first three has a finding whose common
   value is "32". Should an accepted oddity count toward a majority?
3. **A lapsed acceptance comes back on a clone.** I accept `root` "yes", and later fix that machine
   to "no". A clone that's enrolled like it and reports "yes" is `accepted`, and has no finding.
4. **Machines that drift apart stay in one package group.** Seven start with the same 10 packages.
   Four add 20 web packages and three add 20 database packages, one each per report. The two kinds
   then share 20% of their packages, but are still one group, and each database is offered the web
   servers' `port` "80". README.md says that groups aren't worked out afresh, but its only example
   needs a machine that has both roles.
5. **Sections that are named for each machine slow the findings.** With 2,000 machines that each
   have 63 sections such as `container-17-3`, a page takes 3 to 4 seconds to compare one setting.
   That grows with the square of the machines, and README.md's costs leave it out.

The owner has already settled these as built, or README.md gives them as limits. They still hold.

- With localhost, localhost, localhost, web3 and web4, I can adopt "localhost" for web3. The
  correction is still sent once other details arrive and the setting is listed as unique.
- An adoption is still sent after the whole group has moved to the value that was odd.
- In a fleet of six, a group with "no", "yes" and "keys" makes the setting unique, which hides the
  finding in a group with "no", "no" and "yes".
- An agent found a peer's four-digit secret in 2 seconds, by guessing at its section.
- Two agents that work together filled the fleet's 128 MB of details.
- An agent with 600 long corrections is sent the same first 488 until it applies them.
- With 666 groups that dispute 64 full sections, `GET /findings` gets 504.

## 2027-01-07, at a34cf22

**No bug found.** This review looked where the one above didn't, and its gaps are further ones for
the owner to decide.

### What I tried
Time was simulated, in tests that I didn't commit. The rest was on the built server.

- Two minutes either side of a week's silence, an agent that comes back, a power loss, and the clock
  set an hour back and 400 days ahead.
- Writes and syncs that fail, once or for good, with an I/O error or a full disk, and then a kill.
  No acknowledged adoption or withdrawal was lost, and no refused adoption was saved.
- A separate model of the package groups, on 60 random histories of 120 steps, with ties, removals,
  and empty, missing and repeated packages. It matched the groups and their order.
- 1,623 findings in pages of one, and deciding or withdrawing between pages. None was skipped or
  repeated.
- Data that the build at c6d0171 saved, opened by this one and then cloned.
- With 512 MB of memory, deleting an account that has 125 MB of details and joining again under its
  name, five times, and 900 uploads of 2 MB with kills between. The room came back. A full server
  restarted, and still let me log in, withdraw, replace a key, remove a machine and leave.
- 50,000 acceptances in one group of 2,000 machines, where the empty page of findings takes 1.5 to
  3 seconds. And 1,998 agents, 100 at a time, that each send a different 5,000 packages, which takes
  a minute in all, and held up another owner's write for 3 seconds.

### Gaps that could hurt a user
Each was seen. The worst come first.

1. **Every machine is told to remove a setting whose key is unique.** Three machines have the section
   `fstab`, with `{"UUID=0": "/"}`, `{"UUID=1": "/"}` and `{"UUID=2": "/"}`. Nothing is listed as
   unique, and each gets a finding whose common value is null, with 2 peers that agree and none that
   disagrees. Adopting one tells its agent to remove the root mount. README.md doesn't warn that only
   values are learned to be unique, and never keys.
2. **One more unique value can stop a setting from being unique.** Five databases have their own
   `hostname`, three web servers have localhost, localhost and web3, and six caches report the
   section without that key. It's unique, at 6 of 8, and there are no findings. One cache then reports
   the hostname "c0", so the five that lack one now count against it. web3 is offered "localhost",
   and that cache is offered the removal of its hostname.
3. **A fleet that has gone silent looks clean.** Once every summary is a week old, the findings are
   empty, `awaited` is 0 and nothing is `uncompared`. If just the odd machine falls silent, its
   finding goes too, with `awaited` still 0. The list of findings gives no sign of either, and the
   owner has to notice an old `reported_at` and empty `sections` in `GET /machines`.
4. **A refused summary leaves the last one voting.** Three machines have `root` "no", "no" and "yes".
   The first then fails to read anything, and sends `{"packages": ["web"], "sections": null}`. That
   gets 400, as does leaving `sections` out, though README.md says "Whatever the agent failed to read
   is null or left out". Only `{}` or a null for each section works. The finding still has 2 peers
   that agree, and I can adopt it. It's the same if `"sshd": null` comes with one empty package name,
   or a section named `cron.d`. The agent is told why, but the owner isn't.
5. **Retired machines still draw new ones into their package group.** Three machines with the
   packages p0 to p19 have been silent for eight days, and three live ones have p5 to p24. An odd one
   with p2 to p21 is 74% like the live ones, but joins the silent ones, at 82%. It has no finding,
   though its section is listed as `uncompared`.
6. **Large pages of findings that are read together get 500 as well as 503.** With the details full
   of oddities and 1 GB of memory, one of two such reads got 503. Of 16 at once, up to 14 got 500 for
   the server library's limit of 250 ms of CPU, and sometimes none was answered. One alone took 1.2
   seconds.
