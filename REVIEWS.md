# Reviews

## 2027-01-07, at 4202b6d

**No bug found.** The gaps below are for the owner to decide.

### What I tried
All of it was on the built server.

- A separate model, written for this review, on 150 random histories of 130 steps, with clones,
  labels, peer rules and restarts. It matched the findings and their order, the pages, unique
  settings, `awaited`, `uncompared`, statuses and corrections. It took the package groups from the
  server, and checked only that machines with the same packages share one.
- Empty, absent, Unicode and control-character settings, the longest cursors, malformed bodies and
  `like`s, another owner's ids and cursors, each kind of key on the other's routes, wrong join codes,
  repeats with an idempotency key, and README.md's examples.
- The same decision twice at once, 64 clones racing for the last of the quota, and eight kills while
  cloning. Every clone had all of its copies, and none that was acknowledged was lost.
- A data folder behind a link, which works. A second server on the same folder and a log that's cut
  in half, with either of which it won't start.
- Cloning up to 25,000 of the longest acceptances with 512 MB to 2 GB of memory, and then restarting.
  Refusals (503 or 507) left nothing behind, and another owner could still log in and report.
- Fleets of about 2,000 machines in several shapes, also while agents polled.

I didn't try a week's silence, or disk faults.

### Gaps that could hurt a user
Each was seen, and follows from what README.md or NOTES.md says. The worst come first.

1. **A clone can keep a value that I corrected on its original, with no finding.** Three machines
   have `root` "no", and I adopt "no" for a fourth that has "yes". I enroll four clones like it, which
   report "yes", and the original is corrected. It's now four against four, so there are no findings,
   nothing is `awaited` or `uncompared`, and adopting for a clone gets 409. The ticket asks for a copy
   of the decisions, but adoptions are left out, and the 201 doesn't say that any were. This bears on
   the open question in NOTES.md, whose remedy is to adopt the clone's own finding.
2. **Clones' accepted values outvote the norm.** Three machines have "8", and I accept "32" on a
   fourth. After three clones of it report "32", each of the first three has a finding whose common
   value is "32". Should an accepted oddity count toward a majority?
3. **A lapsed acceptance comes back on a clone.** I accept `root` "yes", and later fix that machine
   to "no". A clone that's enrolled like it and reports "yes" is `accepted`, and has no finding.
4. **Machines that drift apart stay in one package group.** Seven start with the same 10 packages.
   Four add 20 web packages and three add 20 database packages, one each per report. The two kinds
   then share 20% of their packages, but are still one group, and each database is offered the web
   servers' `port` "80". README.md says that groups aren't worked out afresh, but its only example
   needs a machine that has both roles.
5. **Sections that are named for each machine slow the findings.** With 2,000 machines that each
   have 63 sections such as `container-17-3`, a page takes 3 to 4 seconds to compare one setting.
   That grows with the square of the machines, and README.md's costs leave it out.

The owner has already settled these as built, or README.md gives them as limits. They still hold.

- With localhost, localhost, localhost, web3 and web4, I can adopt "localhost" for web3. The
  correction is still sent once other details arrive and the setting is listed as unique.
- An adoption is still sent after the whole group has moved to the value that was odd.
- In a fleet of six, a group with "no", "yes" and "keys" makes the setting unique, which hides the
  finding in a group with "no", "no" and "yes".
- An agent found a peer's four-digit secret in 2 seconds, by guessing at its section.
- Two agents that work together filled the fleet's 128 MB of details.
- An agent with 600 long corrections is sent the same first 488 until it applies them.
- With 666 groups that dispute 64 full sections, `GET /findings` gets 504.
