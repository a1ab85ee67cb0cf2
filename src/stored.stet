// What a fleet's stored rows say, in README.md's words. Claims compare the server's answers with
// these, so they read the tables directly and mustn't share the code that they judge.
part of access

pub spec fn Viewer.stored_machine(self, state: State, id: Str) -> Machine? {
  state.machines.row((@reader.owner, id))?.read(@reader)
}

pub spec fn Viewer.stored_placement(self, state: State, id: Str) -> Placement? {
  state.placements.row((@reader.owner, id))?.read(@reader)
}

pub spec fn Viewer.stored_details(self, state: State, digest: Str) -> Frozen<Details>? {
  state.details.row((@reader.owner, digest))?.read(@reader)
}

// The digest in a machine's latest summary, unless that's a week old.
pub spec fn Viewer.stored_digest(self, state: State, id: Str, section: Str, now: Moment) -> Text? {
  summary = try @stored_machine(state, id)?.summary
  if now - summary.at < 168h { summary.digests.get(section) } else { none }
}

// A setting, in the details that are stored under the machine's own digest.
pub spec fn Viewer.stored_reading(
  self,
  state: State,
  id: Str,
  setting: Setting,
  now: Moment,
) -> Reading {
  digest = @stored_digest(state, id, setting.section, now) else return :unknown
  details = @stored_details(state, digest) else return :awaited
  :known(details.settings.get(setting.key))
}

pub spec fn Viewer.stored_decision(self, state: State, id: Str, setting: Setting) -> Decision? {
  state.decisions.row((@reader.owner, id, setting.section, setting.key))?.read(@reader)
}
