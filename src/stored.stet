// What a fleet's stored rows say, in README.md's words. Claims compare the server's answers with
// these, so they read the tables directly and mustn't share the code that they judge.
part of access

pub spec fn Viewer.stored_machine(self, state: State, id: Str) -> Machine? {
  state.machines.row((@reader.owner, id))?.read(@reader)
}

pub spec fn Viewer.stored_placement(self, state: State, id: Str) -> Placement? {
  state.placements.row((@reader.owner, id))?.read(@reader)
}

pub spec fn Viewer.stored_details(self, state: State, digest: Str) -> Frozen<Details>? {
  state.details.row((@reader.owner, digest))?.read(@reader)
}

// The digest in a machine's latest summary, unless that's a week old.
pub spec fn Viewer.stored_digest(self, state: State, id: Str, section: Str, now: Moment) -> Text? {
  summary = try @stored_machine(state, id)?.summary
  if now - summary.at < 168h { summary.digests.get(section) } else { none }
}

// The machine has never reported, or its latest summary is a week old.
pub spec fn Viewer.is_silent(self, state: State, id: Str, now: Moment) -> Bool {
  not (@stored_machine(state, id)?.summary is some(summary) and now - summary.at < 168h)
}

// What the details under `digests` take of the quota, counting each digest once.
pub spec fn Viewer.stored_weight(self, state: State, digests: [Digest]) -> Int {
  last = digests.last() else return 0
  earlier = digests[..digests.size - 1]
  others = @stored_weight(state, earlier)
  if earlier.has(last) { return others }
  details = @stored_details(state, last) else return others
  others + 256 + details.settings.entry_list().sum(it => 64 + it.key.size + it.value.size)
}

// A setting, in the details that are stored under the machine's own digest.
pub spec fn Viewer.stored_reading(
  self,
  state: State,
  id: Str,
  setting: Setting,
  now: Moment,
) -> Reading {
  digest = @stored_digest(state, id, setting.section, now) else return :unknown
  details = @stored_details(state, digest) else return :awaited
  :known(details.settings.get(setting.key))
}

pub spec fn Viewer.stored_decision(self, state: State, id: Str, setting: Setting) -> Decision? {
  state.decisions.row((@reader.owner, id, setting.section, setting.key))?.read(@reader)
}

// The machine has an acceptance for this setting, and isn't known to have another value.
pub spec fn Viewer.has_live_acceptance(
  self,
  state: State,
  id: Str,
  setting: Setting,
  now: Moment,
) -> Bool {
  @stored_decision(state, id, setting) is some(it)
    and it.choice is :accept
    and not (@stored_reading(state, id, setting, now) is :known(current) and current != it.value)
}

// If the original had a live acceptance for this setting, the clone now has a copy. If not, it was
// given no decision about it.
pub spec fn Viewer.has_copy(
  self,
  before: State,
  after: State,
  original: Str,
  clone: Str,
  setting: Setting,
  now: Moment,
) -> Bool {
  (theirs, own) =
    (@stored_decision(before, original, setting), @stored_decision(after, clone, setting))
  if @has_live_acceptance(before, original, setting, now) {
    own is some(copied) and copied.is_copy_of(theirs, now)
  } else {
    own == @stored_decision(before, clone, setting)
  }
}

pub spec fn Viewer.stored_peer_rules(self, state: State) -> Frozen<PeerRules>? {
  state.peer_rules.row(@reader.owner)?.read(@reader)
}

// A section goes by its own entry if it has one, even a null, and otherwise by the default.
pub spec fn Viewer.stored_rule(self, state: State, section: Str) -> Rule {
  rules = try @stored_peer_rules(state)
  if rules.sections.has(section) { rules.sections[section] } else { rules.default }
}

// The id of a machine's group for one section.
pub spec fn Viewer.stored_group(self, state: State, id: Str, section: Str) -> [u8]? {
  labels = (try @stored_machine(state, id)).labels
  group_spec.group(@stored_rule(state, section), labels, @stored_placement(state, id)?.group)
}

// `group` has each machine that belongs in it for `section`, once, and no others.
pub spec fn Viewer.has_stored_members(self, state: State, group: Group, section: Str) -> Bool {
  every id: Text {
    group.members.count(member => member.id == id)
      == if @stored_group(state, id, section) == group.id.bytes { 1 } else { 0 }
  }
}

pub spec fn Viewer.has_stored_readings(
  self,
  state: State,
  member: Member,
  now: Moment,
  only: Str?,
) -> Bool {
  has_own_details = every _, section in member.sections {
    identical(section.details, @stored_details(state, section.digest))
  }

  has_own_details and every setting: Setting {
    if only is none or only == setting.section {
      member.reading(setting) == @stored_reading(state, member.id, setting, now)
    }
  }
}

// `groups` is all of a section's groups, as they stand at `now`.
pub spec fn Viewer.are_stored_groups(
  self,
  state: State,
  groups: [Group],
  section: Str,
  now: Moment,
) -> Bool {
  has_every_group = every id: Text {
    if @stored_group(state, id, section) is some(own) { groups.any(it => it.id.bytes == own) }
  }

  has_none_twice = every i in 0..groups.size {
    every j in 0..i { groups[i].id != groups[j].id }
  }

  has_every_group and has_none_twice and every group in groups {
    @has_stored_members(state, group, section)
      and every member in group.members { @has_stored_readings(state, member, now, section) }
  }
}

// `found` is a true finding about the fleet as it stands at `now`.
pub spec fn Viewer.stands(self, state: State, found: Finding, now: Moment) -> Bool {
  any groups: List<Group> {
    @are_stored_groups(state, groups, found.section, now)
      and not uniqueness.is_unique(groups, found.setting())
      and any group in groups {
        group.bears_out(found) and not uniqueness.is_usual_own_key(group, found.setting())
      }
  }
}
