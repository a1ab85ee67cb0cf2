// The routes that a machine's agent calls, with that machine's key.
import error
import json { Json }
import server/http { Request, Response, SignedIn }
import server/private_rows { Private }
import server/saved_state { Tx }
import server/verbs { Verbs }
import ./access { Viewer }
import ./asking
import ./corrections { Correction }
import ./details
import ./package_groups { Packages, Placement }
import ./sections { Digest, Digested, SectionName, Settings, Summary }
import ./state { database, Machine, State }

pub fn add_routes(edit router: http.Router<Text>) {
  router.with(http.Options { caller_kinds: ["agent"], max_body: 2_000_000 }, group => {
    group.write("PUT /agent/summary", put_summary)
    group.read("GET /agent/work", work)
    group.write("PUT /agent/sections/:section", put_details)
  })
}

// A null stands for a section that the agent failed to read.
type SectionDigests = Map<SectionName, Digest?> where it.size <= 64, "can have at most 64 sections"
type PackageName = Text where 1 <= it.size <= 255
type PackageNames = List<PackageName> where it.size <= 5_000, "can have at most 5,000 packages"

// If the agent failed to list the packages, its machine stays in the group that it's in. Without
// `sections`, it failed to read any.
data NewSummary is Json { packages: PackageNames?, sections: SectionDigests? }

fn reported_digests(sections: SectionDigests) -> Map<Text, Digest> {
  claim every name: Text {
    result.get(name) == if sections.get(name) is some(some(digest)) { some(digest) } else { none }
  }

  var digests = Map<Text, Digest>()
  for section, reported in sections {
    if reported is some(digest) { digests[section] = digest }
  }

  digests
}

fn put_summary(caller: SignedIn<Text>, request: Request, new: NewSummary) -> Response {
  digests = reported_digests(new.sections else Map())
  packages = new.packages.map(names => Frozen.of(Packages(names)))
  database.write(request, caller, (state, tx) => {
    viewer = access.agent_for(state, tx.user_id)
    former = viewer.machine(state, tx.user_id)
    machine = Machine { ..former, summary: Summary { at: tx.now, digests: Frozen.of(digests) } }
    state.machines.put((viewer.owner(), tx.user_id), Private(viewer.owner(), machine))
    details.release(edit state, viewer.owner(), former.summary)
    if packages is some(listed) { regroup(edit state, edit tx, viewer, listed) }
    http.empty(204)
  })
}

// Saves the packages that the change's agent has reported, and regroups its machine if they're new.
fn regroup(edit state: State, edit tx: Tx, viewer: Viewer, packages: Frozen<Packages>) {
  if viewer.placement(state, tx.user_id)?.packages == packages { return }
  fleet = viewer.placements(state)
  new_group = tx.new_id()
  (group, strays) = package_groups.place(fleet, tx.user_id, packages, new_group)
  owner = viewer.owner()
  state.placements.put((owner, tx.user_id), Private(owner, Placement { group, packages }))
  for id in strays {
    invariant every anyone: Viewer, other: Text {
      other == tx.user_id
        or anyone.stored_placement(state, other)?.packages
          == anyone.stored_placement(old state, other)?.packages
    }

    state.placements.put((owner, id), Private(owner, Placement { ..fleet[id], group }))
  }
}

pub data Work is Json { send_details: List<Text>, corrections: List<Correction> }

fn work(caller: SignedIn<Text>, request: Request) -> Work {
  claim if succeeds {
    any work_for(_, _, id, at) returned worked_out {
      id == caller.id and Clock.now returned at and worked_out == result
    }
  }

  now = Clock.now()
  database.read(
    request,
    state => work_for(state, access.agent_for(state, caller.id), caller.id, now),
  )
}

pub fn work_for(state: State, viewer: Viewer, id: Str, now: Moment) -> Work {
  claim if succeeds {
    every it in result.corrections {
      it.is_due(state, viewer, id, viewer.stored_reading(state, id, it.setting(), now))
    }
  }

  // None is left out, unless the reply is full.
  claim if succeeds and corrections.total_bytes(result.corrections) < 4_000_000 {
    every it: Correction {
      if it.is_due(state, viewer, id, viewer.stored_reading(state, id, it.setting(), now)) {
        result.corrections.has(it)
      }
    }
  }

  // Nothing else in the reply could hold a peer's value.
  claim if succeeds {
    every section in result.send_details {
      viewer.stored_digest(state, id, section, now) is not none
    }
  }

  machine = viewer.member(state, id, now)
  Work {
    send_details: asking.sections_to_send(state, viewer, machine, now),
    corrections: corrections.pending_for(state, viewer, machine),
  }
}

data NewDetails is Json { settings: Settings }

// The service works out the digest itself, so no agent can put words in another's mouth.
fn put_details(
  caller: SignedIn<Text>,
  request: Request,
  section: Str,
  new: NewDetails,
) -> Response {
  sent = Digested(new.settings)
  database.write(request, caller, (state, tx) => {
    viewer = access.agent_for(state, tx.user_id)
    summary = viewer.machine(state, tx.user_id).summary
    if summary is some(latest) and latest.digest(section, tx.now) == sent.digest {
      details.save(edit state, viewer, latest, sent)
      return http.empty(204)
    }

    fail error.conflict("These settings don't match your latest summary.", code: "wrong_digest")
  })
}
