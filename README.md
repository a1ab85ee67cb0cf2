# Odd Server Out

Odd Server Out is an HTTP service for teams that have inherited servers whose correct setup nobody
wrote down. It learns what's normal among similar servers, shows you the ones that differ, and
corrects those that you tell it to.

1. You're the **owner** of a **fleet** of machines. Each one runs an **agent**, a small program that
   you supply.
2. An agent reports its machine's settings in **sections**. A section is any named set of keys and
   values, such as the sshd settings or the packages' versions. The agent sends a **summary**, with
   its packages and a hash of each section. It sends the settings themselves, the **details**, when
   the service asks for them.
3. The service compares each machine with its **peers**, the other machines in its **group**. A
   **finding** is a setting on which a machine differs from most of them. Settings that are meant to
   differ, such as hostnames, are left out where the reports show that.
4. You make a **decision** about each finding. An **acceptance** says that the odd value is fine. An
   **adoption** says that the machine should have the common value, which its agent then gets as a
   **correction**. A majority alone never changes a machine.

[What's proved](#whats-proved) includes that every correction is one that you approved, and that
each finding's counts are exact. That every oddity is found is [only tested](#whats-only-tested).

## Try it

Build the server and start it.

    stet build
    tmp/main

Then run the following in another terminal, which needs curl 7.82 or later, jq and sha256sum. It
signs you up, and plays the agents of four web servers. Only web4 lets root log in.

```sh
api() {
  curl -s -X "$2" "127.0.0.1:8080$3" -H "Authorization: Bearer $1" ${4:+--json} ${4:+"$4"}
}

login='{"name":"ann","password":"a long password"}'
owner=$(curl -s 127.0.0.1:8080/join --json "$login" | jq -r .token)

for host in web1:no web2:no web3:no web4:yes; do
  name=${host%:*} root=${host#*:}
  key=$(api $owner POST /machines '{"name":"'$name'"}' | jq -r .key)
  digest=$(printf '%s\0' hostname $name root_login $root | sha256sum | cut -c1-64)
  api $key PUT /agent/summary '{"packages":["nginx","sshd"],"sections":{"system":"'$digest'"}}'
  api $key PUT /agent/sections/system '{"settings":{"hostname":"'$name'","root_login":"'$root'"}}'
done

api $owner GET /unique-settings | jq -c '.items[]'
api $owner GET /findings | jq -c '.items[] | {name, key, value, common}, .peers'
api $key GET /agent/work | jq -c .corrections
```

The service has learned that hostnames are meant to differ. Its one finding is web4's `root_login`,
on which all three peers agree. You haven't decided yet, so web4's agent has no corrections.

```text
{"section":"system","key":"hostname","machines":4,"unshared":4}
{"name":"web4","key":"root_login","value":"yes","common":"no"}
{"agree":3,"disagree":0,"awaited":0,"unknown":0}
[]
```

Now adopt the common value, by sending the finding back with your choice.

```sh
adoption=$(api $owner GET /findings |
  jq '.items[0] | {machine, section, key, value, common, choice: "adopt"}')
api $owner POST /decisions "$adoption" | jq -c '{choice, status}'
api $key GET /agent/work | jq -c .corrections
```

The adoption is pending, and web4's agent is told to change "yes" to "no".

```text
{"choice":"adopt","status":"pending"}
[{"section":"system","key":"root_login","current":"yes","desired":"no"}]
```

### Roles and sites

Machines are peers if they have similar packages, until you say otherwise with **labels** and **peer
rules**. This goes on from above, and compares `net` within a site, `sshd` over the whole fleet, and
every other section within a role. It adds seven databases at two sites, and then mistypes the last
one's site.

```sh
api $owner PUT /peer-rules '{"default": ["role"], "sections": {"net": ["site"], "sshd": []}}'

for host in ams:ams ams:ams ams:ams ams:ams nyc:nyc nyc:nyc nyc:home; do
  site=${host%:*} dns=${host#*:}
  machine=$(api $owner POST /machines '{"name":"db","labels":{"role":"db","site":"'$site'"}}')
  key=$(echo "$machine" | jq -r .key)
  digest=$(printf '%s\0' dns $dns | sha256sum | cut -c1-64)
  api $key PUT /agent/summary '{"packages":["postgres"],"sections":{"net":"'$digest'"}}'
  api $key PUT /agent/sections/net '{"settings":{"dns":"'$dns'"}}'
done

api $owner GET /findings | jq -c '.items[] | {group, key, value, common}'

id=$(echo "$machine" | jq -r .id)
api $owner PUT /machines/$id/labels '{"labels":{"role":"db","site":"ncy"}}'
api $owner GET /machines/$id | jq -c '{labels, uncompared}'
```

The odd database is compared with its own site, and not with the larger one. Once its label is
mistyped it has no peers for `net`, and the service says so.

```text
{"group":"site=nyc","key":"dns","value":"home","common":"nyc"}
{"labels":{"role":"db","site":"ncy"},"uncompared":["net"]}
```

## Running a server

The server listens on `HOST`:`PORT` (127.0.0.1:8080), and saves to the folder `DATA` (data).
Settings are stored unencrypted, so agents should leave secrets out. One account owns one fleet, and
there are no user roles, so a team shares an account.

Anyone who can reach it may sign up, unless you start it with `JOIN_CODE`. Then `POST /join` needs
that code in a `Join-Code` header, and gets 403 without it. Logging in and agents' routes don't need
it, so accounts that already exist keep working. A code under 16 bytes, even an empty one, stops the
server from starting. Wrong guesses aren't limited, so use a random one, as from
`openssl rand -hex 16`.

Each fleet has [quotas](#limits-and-costs), but the server has none, so set a code if strangers can
reach it.

## For owners

An owner sends the `token` from joining or logging in as a bearer token.

| Route | What it does |
|-|-|
| `POST /join`, `POST /login` | Take `{name, password}`, and return the bearer `token`. Joining may need the code |
| `POST /logout`, `DELETE /me` | End the session, or delete the account and its fleet |
| `POST /machines` | Enrolls `{name}`, with any `labels` and `like`, and shows its agent's `key` once |
| `GET /machines`, `GET /machines/:id` | Show each one's `labels`, when it last reported, whether it's `silent`, its known sections, and those that are `awaited` or `uncompared` |
| `PUT /machines/:id/labels` | Replaces all of its labels with `{labels}` |
| `POST /machines/:id/key`, `DELETE /machines/:id` | Replace its key, or remove it and its decisions |
| `PUT /peer-rules`, `GET /peer-rules` | Replace or show `{default, sections}`, both of which are needed |
| `GET /groups` | Lists the package groups, largest first. `?section=NAME` lists that section's groups instead |
| `GET /findings` | Lists the open oddities, strongest first, and says how many sections are `awaited` and how many machines are `silent`. `?machine=ID` narrows the list |
| `GET /unique-settings` | Lists the settings that it has learned to ignore |
| `POST /decisions` | Takes a finding's `{machine, section, key, value, common}`, and a `choice` of `accept` or `adopt`. It gets 409 if that finding has changed or is already decided |
| `GET /decisions` | Lists the decisions, of which the adoptions are the desired settings. `?machine=ID` narrows it |
| `DELETE /decisions/:id` | Withdraws one, which stops its correction but doesn't undo it |

The replies to enrolling a machine and replacing its key have just its `id`, `name`, `labels`,
`reported_at`, `sections` and `key`.

A list is `{items, next}`. Apart from the groups, it takes `?limit=` and `?from=`, which is the last
page's `next`, or empty for the first page. A `next` still works once its item is gone, and a `from`
that can't be read as that list's gets 400. An error is `{error, message}`.

### Labels and peer rules

A label is a name and a value, such as `site=ams`, and the value's case matters. A peer rule is
null, or a list of different label names. A section can have one of its own, even a null, and the
rest go by the `default`, which is null at first.

- Null means the package groups.
- With a list, the machines that have all of those labels, with the same values, form a group,
  whatever their packages and even if they've never reported. Its id is those pairs in order of
  name, as in `role=web,site=ams`. The empty list puts the whole fleet in one group, `all`.
- A machine that lacks a listed label is in its package group, if it has one, with only those
  members that also lack one. That group keeps its id.

A change takes effect at once, and may need details that weren't asked for before, so check
`awaited` again. Earlier decisions stay as they are, so withdraw any adoption that came from a poor
group.

A machine's `uncompared` names its known sections for which it has no group, or which fewer than
three of its group report, itself included. **It can have no findings in those,** so look there for
a mistyped label. Three machines with the same mistake are compared with each other, and a rule for
a mistyped section does nothing. `GET /groups?section=NAME` shows both.

### Enrolling a clone

`POST /machines` with `{"name": "big2", "like": "machine-…"}` enrolls a machine like another of
yours. These carry over, as they are at that moment:

- **Its labels.** If you also send `labels`, even `{}`, the new machine has just those.
- **Its acceptances** that are `accepted` or `unknown`. Each copy has the same section, key, value
  and common, its own id, and the time of the enrollment as its `decided_at`. It counts toward the
  fleet's quota, and its status is `unknown` until the new machine's own details are known.

These don't, and need no room in the quota:

- **Its `lapsed` acceptances.** Copies that were made earlier stay.
- **Its adoptions.** A correction needs your approval on the machine that it changes. If the clone
  has the odd value too, adopt the finding that it gets.
- **Its key, and what its agent reported.** Until its own agent reports, the new machine has no
  known sections and no package group.

From then on the two are separate, so relabeling, deciding about or removing one never touches the
other's labels or decisions. A `like` that isn't one of your machines gets 404, and one that's null
or isn't a string gets 400. If the machine or its copies would pass a quota, it gets 409. A refused
enrollment saves nothing.

A clone counts like any other peer, even where its value is accepted, so **clones can tie with the
norm or outvote it.** Say that three machines have "8", and a fourth has "32". With two clones of
the fourth it's a tie, so there's no finding to see or adopt. With three, each of the first three
gets a finding whose common value is "32".

### While details are awaited

A machine's `awaited` names the sections that its agent would be asked to send now. Each page of
findings has the number of those over the whole fleet, whatever its `?machine=`, `?from=` and
`?limit=`. **While that's above 0 the findings may be incomplete,** so an empty list doesn't mean a
clean fleet. Corrections can be held up too.

It should reach 0 once every agent has checked in. If it stays above that, find the machines in
`GET /machines` whose `awaited` isn't empty.

- If `reported_at` is old, the agent has stopped. Start it, or remove the machine. After a week it's
  silent, and its sections are no longer awaited.
- Otherwise see what the agent gets for its uploads. A 409 `wrong_digest` means that its digest is
  wrong, or that the section changes between the summary and the upload. A 400 or a 413 means that
  the section breaks one of the [limits](#limits-and-costs), and a 507 that the server is full.
- A 409 that names a limit means that the machine's share or the fleet's quota is full. Have the
  agents report fewer settings, and move those that differ on every machine, such as hostnames, to a
  small section.

### Silent machines

A machine is `silent` if it has never reported, or its latest summary is a week old. Each page of
findings has the number of those in the whole fleet, whatever its query. A silent machine's sections
are all unknown, so it has no findings or corrections, and nothing `awaited` or `uncompared`. Its
peers may also be left too few to compare. **While `silent` is above 0, an empty list doesn't mean a
clean fleet.**

Find them in `GET /machines`. If a machine is gone for good, remove it. Otherwise start its agent,
and see what that gets for its summaries. A 401 means that it doesn't have the machine's current
key, and a 400 says what's wrong with the summary. One that's accepted ends the silence.

## For agents

An agent sends its machine's key as a bearer token, and repeats these steps.

1. It sends `PUT /agent/summary` with `{"packages": [name…], "sections": {name: digest…}}`. A
   section's digest is the SHA-256, in hex, of each key and then its value, each followed by a NUL,
   in the keys' byte order. Whatever the agent failed to read is null or left out. For `sections`
   itself, that means the same as `{}`. A summary that's refused changes nothing, so **the last one
   stands,** and keeps its vote until it's a week old. The owner isn't told, so an agent that can't
   mend one should send `{}`.
2. It calls `GET /agent/work`, which returns `{"send_details": [name…], "corrections": […]}`.
3. For each section that's asked for, it sends `PUT /agent/sections/:section` with
   `{"settings": {key: value…}}`, and then gets the work again. Details that don't match the summary
   get 409. A section may also be sent unasked, as in the examples above.
4. It applies each correction, `{section, key, current, desired}`, if the machine still has
   `current`. A null means that the setting is absent. A reply [may not hold them
   all](#requests-and-replies).

An agent has to report at least once a week, or all of its machine's sections become unknown.

`packages` only decides the package group. List those that were installed on purpose, as
`apt-mark showmanual` does, or a shared base system can make all machines look alike.

An agent isn't asked for details that the fleet already has, so it can test guesses at a peer's
whole section, about 1,500 a second. That finds a four-digit secret in seconds if it knows the rest.
It can also tell from what it's asked for that some group in its fleet disputes a section, and that
three of its own group report it. It's never sent labels or peer rules, and can't set them.

## How it decides

- **Groups.** Each section has its own, by its peer rule, and "group" below means one of those.
- **Package groups.** A machine joins the group of the one that's most like it, if they have at
  least 70% of their combined packages in common. So one with nginx, sshd and netcat isn't grouped
  with those that have just nginx and sshd. These groups aren't worked out afresh, and labels don't
  affect them. A machine that's both a web server and a database can draw later databases into the
  web group, where they stay after it's removed, and are offered the web servers' values. Machines
  that drift apart, a few packages at a time, stay in one group however little they end up sharing.
  Silent machines keep their packages, so they still draw others into their group, where those may
  be `uncompared`. Going by a label avoids all of that.
- **Details.** A group disputes a section when three or more of its machines report it and don't all
  agree. Every group of the fleet in which three or more report a section of that name is then asked
  for it, so that those that agree have their say in what's unique. A machine is also asked for a
  section that the owner has decided about. One answer serves every machine with that digest.
- **A finding** is a machine that differs from a value that more than half of its group has,
  counting those that reported the section. Lacking a setting is a value too. Its `peers` says how
  many of the others `agree` on the common value, `disagree` with it, have details that are still
  `awaited`, or are `unknown`. It ranks by the share of the reporting machines that agree, which
  counts the odd one too, so 7 of 9 peers rank above 2 of 2.
- **A setting is naturally unique** if most machines have a value that no peer shares, over all the
  groups that have the setting and the details of at least three machines. It gets no findings.
  That's all that the service knows of hostnames, so one that most machines share looks like any
  other norm. With localhost, localhost, localhost, web3 and web4, and no other details that
  outweigh them, web3 and web4 each get a finding whose common value is localhost. A large group
  of clones that are all called localhost has the same effect on the other groups. An owner can't
  mark a setting as unique, so accept those, or have the agents leave the setting out. A setting can
  also stop being unique when it first appears in a group that mostly lacks it, since the machines
  there that lack it then count against it.
- **Own keys** may be meant to differ, as the UUIDs in an `fstab` are. Counting only a group's
  machines whose details for the section are known, a key is a machine's own if none of the others
  has it. If at least three of them, and more than half, each have an own key with one same value,
  own keys with that value get no finding in that group and section. Deciding one gets 409, but an
  earlier decision stays, and so does its correction. The rule doesn't make a setting unique.
  - **It misses** own keys whose values differ too, as in `{"10.0.0.1": "web1"}`, those that no more
    than half of the group or only two machines have, and a key that two clones share. Each of those
    can still be offered for removal, so accept it, or have the agents leave it out.
  - **It can hide** a real oddity that has the same value. If three peers have `{"a": "yes"}`,
    `{"b": "yes"}` and `{"c": "yes"}`, none gets a finding. Nor does a stray second swap disk, where
    every machine has one.
- **A decision** covers one value on one machine. An acceptance is `accepted` while the machine has
  that value. An adoption is `pending`, and sent as a correction, whenever it does, and `applied`
  once it has the adopted one. With any other value either has `lapsed`, and without the section's
  details its status is `unknown`. A later decision about that machine and setting replaces it,
  whatever its value. So after adopting "yes" to "no" and then accepting "keys", a return to "yes"
  is a new finding, and isn't corrected.
- **An adoption outlasts** the majority, the group and the unique settings that held when it was
  made. If the whole group later moves to the value that was once odd, that one machine is corrected
  back, and no finding shows until it has been. Withdraw the adoption first.

## Limits and costs

### Requests and replies

- A summary can have 5,000 packages and 64 sections.
- A section can have 5,000 settings, in a body of 2 MB. A key can take 255 bytes, and a value 4,096.
- The name of a section or a label is 1 to 64 lower-case letters, digits, `-` or `_`.
- A machine can have 8 labels. A label's value is 1 to 64 ASCII letters, digits, `-`, `_` or `.`.
- A peer rule can list 8 labels, and 64 sections can have a rule of their own.
- A page's `limit` is 1 to 200, and is 50 if it's left out.
- An agent's work is full once its corrections reach 4 MB. The rest follow when those have been
  applied or withdrawn, and an agent can't skip ahead to them.

### Quotas

A fleet can have 2,000 machines, 50,000 decisions and about 128 MB of details. A write that would
pass one of those gets 409, and nothing is dropped to make room. Details that are refused stay
`awaited`.

A section's details count as 256 bytes, plus each setting's key and value and 64 bytes more. A
section that has a hostname in it is stored once for each machine, at about 100 KB for 1,000
settings. Details are deleted once no machine's latest summary has their digest.

Each machine's share of the details is 16,000,000 bytes. An upload that the fleet doesn't have yet
gets 409 if it would take the stored details for that machine's latest summary past that. Details
that two of its sections have in common count once. A summary is never refused for this, so a
machine can be over its share through what others sent, and those details are still used. Details
that only other machines still report no longer count against their sender, so **two agents that
work together can fill the fleet's quota.**

### Memory

These figures are rough.

- Decisions are limited by number and not by size, so a fleet's longest can take over 400 MB. One
  owner's 40,000 long decisions fill a 512 MB server, and **everyone's writes that add data then get
  507.** They can still withdraw decisions, replace keys and remove machines.
- Enrolling a clone with 25,000 of the longest acceptances takes the server to about 800 MB, and
  needs a memory limit of over 1 GB. With less, that enrollment is refused.
- With the details full of oddities, a page of findings takes about 650 MB. One owner's large pages
  make other large reads wait. Several that are read together can get 500 or 503, so read them one
  at a time.

### Time

These timings are rough too, and vary a good deal with the machine and its load.

- With the details full of oddities, a page of findings takes 2 to 3 seconds.
- A page also takes about a second for each 5 million settings that it compares, counting a
  section's details once for each group that has them. At 30 seconds it gets 504, so **a fleet that
  compares over about 150 million can't list its findings.** The limits allow four times that. A
  section takes up to twice as long where it has own keys, and most machines' details differ.
- Sections that are named for each machine, such as `container-17-3`, slow the findings. With 64 of
  those on each of 2,000 machines, a page takes 5 to 10 seconds, and that grows with the square of
  the machines. Give a section the same name everywhere.
- Working out what's awaited takes a pass over the fleet's summaries, which is up to 20 ms at the
  limits. That grows to about 150 ms if 64 sections have a list of their own and few machines have
  the same labels. An agent's work takes one whenever the fleet lacks the details for any of its
  sections.
- Three kinds of write can hold up the others. Deciding about an own key, with the details full,
  takes about half a second. Removing a machine that has a whole quota of decisions takes about a
  second, and so does enrolling a clone with the most acceptances.

## What's proved

The compiler proves the following, within the limits at the end of this list. The numbers are those
of the rules in NOTES.md.

- **Corrections (1).** An agent is sent a correction only if the owner adopted that very change for
  its machine, and the machine's current details show the old value. It's sent every such
  correction, unless the reply is full. Details are only saved under their own digest.
- **Decisions (1).** Only a fleet's owner can save or remove a decision. One is only saved for a
  finding that stands at that moment, with the same machine, setting and values. The one exception
  is that a new machine may get a copy of an acceptance that hasn't lapsed, but never of an
  adoption. An enrollment without `like` saves no decision. `POST /decisions` saves the choice and
  the values that the owner sent. It replaces any earlier decision about that machine and setting,
  and leaves the rest alone.
- **Counts (2).** A listed finding's four counts are exact. They count each other machine in its
  group for that section once, and nobody else. A machine has at most one group for a section, which
  is the one that its labels, the peer rules and its package group give it. Different label values
  never make the same group. Which machines belong in a package group is only tested.
- **Unknown sections (3).** A section is unknown if it's missing from the machine's latest summary,
  or that summary is a week old. The machine then gets no finding or correction in that section, and
  counts for neither side of a peer's finding.
- **Common values (4).** A finding's common value is held by at least two machines, and by more than
  half of those in its group that reported the section. No finding is listed or decided for a
  setting that's naturally unique, going by the details that have arrived so far. That doesn't cover
  a hostname that most machines share, or stop a correction that was adopted earlier.
- **Own keys (4).** No finding is listed or decided for an own key that the rule above covers,
  going by the details that have arrived so far. That the rule hides no other finding is only
  tested.
- **Who changes what (5).** Nobody outside a fleet can change its data. A machine's summary and
  packages only come from its own agent, which can't change its name or key. One agent's packages
  can still move other machines to another package group.
- **Who sees what (5).** A fleet's data is only read for its owner or one of its agents. An agent's
  work has nothing but its corrections and the names of its own sections. The reply to
  `GET /agent/work`, even an error, doesn't depend on any details but those for its own sections.
  It does depend on the fleet's other summaries, and an upload can be refused because others have
  filled the quota. "For agents" above says what an agent can learn.
- **What's awaited (7).** The number on a page of findings is the total of the sections that the
  owner's agents would be asked for at that moment. Which those are is only tested.
- **Silence (7).** The number on a page of findings is that of the owner's machines that have no
  summary, or one that's a week old. Each machine's own `silent` is only tested.
- **Shares (8).** New details are only saved if they're in their sender's latest summary, and leave
  that summary's stored details within the machine's share.
- **Sign-up (9).** When `POST /join` has a join code to check, it signs nobody up without that code
  in the `Join-Code` header, and there's no other way to sign up with a password. That the code
  comes from `JOIN_CODE`, and isn't logged or saved, is only tested.
- **Labels and peer rules (10).** Only a fleet's owner can change them. Where they decide a
  machine's group, nobody else can move it.
- **Decisions outlast them (6).** Changing labels or peer rules leaves every decision as it was,
  and every machine's known values too, so the corrections stay the same.
- **Clones (12).** A machine that's enrolled like another starts with no summary, and with the
  labels that were sent, or else the original's. It gets a copy of each of the original's
  acceptances that hasn't lapsed, with the same values and the time of the enrollment, and no other
  decision. The original and every other machine stay as they were, with their decisions. That the
  two stay separate afterwards is only tested.

These limits apply to all of the proofs.

- They show that each listed finding is true, and not that every oddity is listed.
- They trust the store, and that sign-in has named the right owner or machine.
- They start from a request that has been read, and stop before the reply is written as JSON. They
  don't say that a valid request is accepted, or how long it takes.
- Those about what's saved cover each change, and not data that's already there.

## What's checked as it runs

A fleet's quotas, and who may change each table, are checked on every write, and a machine's share
on every upload. The search for common values only proposes them. Each one's majority is checked on
every call, so a wrong proposal would fail the request.

## What's only tested

Tests cover the following, and no proof does.

- Saving the digests and packages that an agent sent, forming the package groups, which details are
  asked for and deleted, and that a digest is the SHA-256 described above.
- Saving the labels and peer rules that an owner sent, with each list sorted, and refusing bad ones.
- That no finding is left out, as it might be for a peer whose section is unknown, and that none is
  shown twice or once it's settled.
- The machine's name in a finding, the ranking, its pages and `?machine=`, the lists of unique
  settings, groups and machines, and the decisions' statuses.
- That each list refuses a `from` that isn't its own, and that a refused summary changes nothing.
- That the details that are asked for give the same findings and unique settings as all of them.
- That each machine's own `awaited` is what its agent is asked for, and its `uncompared` (11).
- That a page's memory doesn't grow with the number of findings.
- That valid requests are accepted, including an upload that's within its machine's share.
- That a withdrawal removes its decision, that only `POST /decisions` and `POST /machines` save
  one, and that no route loses one.
- That an agent's key signs in as its own machine, opens only the agents' routes, and stops working
  once it's replaced or its machine or account is removed.
- That acknowledged decisions survive crashes and disk faults (6).
- Which enrollments are refused, and that a refusal or a crash leaves no part of one behind (12).
- That no count, order or refusal gives away another fleet's machines, labels, peer rules,
  summaries, details or decisions, even where the fleets share digests, and that none of an agent's
  routes shows a peer's decisions, or a value that wasn't adopted for its own machine. These tests
  play a scene in two worlds, and compare what outsiders are sent.

The server is compared with a plain model on generated histories, in which machines come, go, are
cloned, change their packages and fall silent, and the owner changes labels and peer rules. The
scripts in test/ run it at its limits of machines, groups, peer rules, details and decisions.

`stet prove --thorough` checks the proofs, and `stet test --thorough --scripts` runs the tests and
those scripts. slow/most_copies.py tries the limits of a clone's copies, and takes too long to run
with them. Run it from an empty folder, with the built server's path in `PROGRAM` and a free port in
`PORT`. AGENTS.md says where things are in the code.
